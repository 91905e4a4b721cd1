test "every line of every keeper's rules fits in 80 columns" {
  var frame = Frame.new((80, 24))
  draw(edit frame, Progress.new(), :rookie)
  for line in rules(each(Rival.all)) { expect frame.text().contains(line) }
}
