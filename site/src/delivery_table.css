small { display: block; line-height: 1.15; white-space: normal; }

@media (min-width: 48rem) {
  .with-votes :global(:is(th, td):not(:first-child)) { padding-inline: 0.5rem; }
}
