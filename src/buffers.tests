test "pieces are added whole and in order, however the cores take turns" {
  simulate(() => {
    joined = fold(
      offsets(0, 40, 2),
      List<u8>(),
      (offset, edit buffer) => {
        resize(edit buffer, 1 + offset % 3)
        buffer.fill(u8(offset))
        u8(offset + 1)
      },
      (edit all, made, buffer) => { all += concat([buffer, [made]]) },
    )

    expect joined
      == offsets(0, 40, 2).flat_map(at => List.filled(1 + at % 3, u8(at)) + [u8(at + 1)])
  })
}
