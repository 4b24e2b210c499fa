type Height = Size where it < 12
type Count = Size where it < 7

// Each step replaces all the copies of one number with some more or fewer of them.
test "a column agrees with a plain sorted list" (steps: List<(Height, Count)>) {
  var column = Column.new(1), model = List<Size>()
  for (height, count) in steps {
    run = column.find(id => if id < height {
      :below
    } else if id > height {
      :above
    } else {
      :through
    })

    expect column.members(run) == model.filter(id => id == height)
    expect column.below(run) == model.filter(id => id < height).max()
    expect column.above(run) == model.filter(id => id > height).min()

    added: List<Size> = List.filled(count, Size(height))
    column.replace(run, added)
    model = (model.filter(id => id != height) + added).sorted()
  }
}
