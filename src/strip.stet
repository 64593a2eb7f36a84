// What a test strip shows of the water.
import ./tank { Level, Water }

// A strip only has a few colours for each substance, so it gives a range.
table ammonia_pad(level: Level) -> Str {
  0..=99      => "yellow        none to speak of"
  100..=249   => "lemon green   a trace, under 0.25 mg/L"
  250..=499   => "light green   0.25 to 0.5 mg/L: too much for delicate fish"
  500..=1499  => "green         0.5 to 1.5 mg/L: harmful to most fish"
  1500..=2999 => "dark green    1.5 to 3 mg/L: harmful to every fish"
  else        => "blue          over 3 mg/L: deadly"
}

table nitrite_pad(level: Level) -> Str {
  0..=79      => "white         none to speak of"
  80..=199    => "blush         a trace, under 0.2 mg/L"
  200..=399   => "pink          0.2 to 0.4 mg/L: too much for delicate fish"
  400..=1199  => "rose          0.4 to 1.2 mg/L: harmful to most fish"
  1200..=2399 => "magenta       1.2 to 2.4 mg/L: harmful to every fish"
  else        => "purple        over 2.4 mg/L: deadly"
}

table nitrate_pad(level: Level) -> Str {
  0..=499         => "cream         none to speak of"
  500..=4999      => "peach         0.5 to 5 mg/L: plant food"
  5000..=9999     => "orange        5 to 10 mg/L: building up"
  10_000..=19_999 => "brick         10 to 20 mg/L: too much for delicate fish"
  20_000..=59_999 => "red           20 to 60 mg/L: harmful to most fish"
  else            => "crimson       over 60 mg/L: harmful to every fish"
}

pub fn read_strip(water: Water) -> Text {
  """
    You dip a strip, and hold it against the chart on the box.
      ammonia   {ammonia_pad(water.ammonia)}
      nitrite   {nitrite_pad(water.nitrite)}
      nitrate   {nitrate_pad(water.nitrate)}

    """
}
