// Draws a name beside its mark on the map, at the same size however far that's zoomed.
import ./names { Name }

pub view Caption(name: Name, scale: F64, is_tag: Bool = false) {
  width = name.width + 2 * names.tag_end

  <g transform="scale({1.0 / scale}) translate({name.x} {name.y})">
    if is_tag {
      <rect x={F64(width) / -2.0} y="-8.5" width={width} height="17" rx="8.5"/>
    }
    <text
      y="4"
      font-size="12"
      text-anchor="middle"
      textLength={name.width}
      lengthAdjust="spacingAndGlyphs"
    >
      {name.text}
    </text>
  </g>
}

// The keys only stop at a mark whose tooltip has more of its name than the map does.
pub fn tab_stop(name: Name?) -> Int? {
  if name?.is_whole == true { none } else { some(0) }
}
