test "transposing moves every bit across the diagonal" {
  for word in 0..64 {
    for bit in 0..64 {
      var grid = [u64(0); 64], wanted = [u64(0); 64], turned = [u64(0); 64]
      grid[word] = u64(1) << bit
      wanted[bit] = u64(1) << word
      transpose(grid, edit turned)
      expect turned == wanted
    }
  }
}
