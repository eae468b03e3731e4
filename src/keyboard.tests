table Part    | bytes: List<u8> {
  escape      | [0x1b]
  letter      | [0x7a]
  half_letter | [0xc3]
  bracket     | copy "[".bytes
  command     | copy "\x1b]1".bytes
  old_click   | copy "\x1b[M".bytes
  marker_rest | copy "[200~".bytes
  paste_start | copy "\x1b[200~".bytes
  paste_end   | copy "\x1b[201~".bytes
}

type Gap = Int where 0 <= it <= 120

// The event loop moves the view's clock to each of these times in turn.
test "times never go back, whatever bytes come and whenever they do" (
  reads: List<(Gap, List<Part>, List<u8>, Bool)>,
) {
  var reader = Keyboard.new(), now = 0ms, reached = 0ms
  for (gap, parts, noise, is_typing) in reads {
    now += gap * 1ms
    reader.expire(now, is_typing)
    reader.add(parts.flat_map(part => part.bytes) + noise.first_items(1), now)
    times = reader.take_events().map(timed => timed.time) + [reader.unfinished_since() else now]
    expect ([reached] + times + [now]).is_sorted()
    reached = times[times.size - 1]
  }
}
