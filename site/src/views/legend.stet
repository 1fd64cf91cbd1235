// A key to the marks on the timeline or a sketch.

pub table Symbol | label: Str {
  line           | "the real thing"
  stop           | "doors open"
  wait           | "waiting"
  band           | "your theory"
}

pub view Legend(symbols: [Symbol], ...span) {
  <span class="legend" ...>
    for symbol in symbols {
      <span><i class="{symbol.name}"></i>{symbol.label}</span>
    }
  </span>
}
