// Draws an audience over time, in block characters.
import ./figures

const eighths: [Str] = [" ", "▁", "▂", "▃", "▄", "▅", "▆", "▇", "█"]

// Returns the lines, top first. A column shows the highest audience in its seconds, and is blank
// only if nobody watched then.
pub fn draw(audience: [Int], width: Size, height: Size) -> List<Text> {
  require audience.size > 0

  highest = figures.peak(audience).viewers
  levels = List.filled_by(width, column => {
    start = column * audience.size / width
    end = max((column + 1) * audience.size / width, start + 1)
    viewers = figures.peak(audience[start..end]).viewers
    if viewers == 0 { 0 } else { (viewers * 8 * height).ceil_div(highest) }
  })

  List.filled_by(height, row => {
    floor = 8 * (height - 1 - row)
    levels.map(level => eighths[(level - floor).clamp(0, 8)]).join("")
  })
}
