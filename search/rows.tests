test "rows that are built in batches come out whole and in order" {
  count = each(0, 1, 511, 512, 3001)
  built = in_batches(count, (first, end) => {
    var batch = Rows<Int>()
    for index in first..end {
      for _ in 0..index % 3 { batch.push(index) }
      batch.end_row()
    }

    batch
  })

  expect built.count() == count
  for index in 0..count { expect built.row(index) == List.filled(index % 3, index) }
}
