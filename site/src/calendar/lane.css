.lane {
  position: relative;
  isolation: isolate;
  overflow: clip;
  background-image: linear-gradient(90deg, var(--night) 12%, transparent 12% 88%, var(--night) 88%);
}

.voting-day {
  position: absolute;
  inset-block: 0;
  z-index: -1;
  border-left: 2px solid var(--vote);
  background: color-mix(in srgb, var(--vote) 12%, transparent);
}

/* It's drawn inside the due day, so that it still shows if that's the calendar's last. */
.deadline {
  position: absolute;
  inset-block: 0;
  z-index: -1;
  translate: -100%;
  border-left: 3px double var(--vote);
}

.now {
  position: absolute;
  inset-block: 0;
  z-index: -1;
  border-left: 1px solid var(--muted-foreground);
  opacity: 0.6;
}
