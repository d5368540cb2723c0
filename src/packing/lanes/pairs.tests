test "any bits begin with exactly the code of one pair" {
  for book in 0..frequencies.size {
    var seen = Set<Int>()
    for bits, entry in books.pairs[book] {
      (pair, length) = (Int(entry) / 256, Int(entry) % 256)
      expect length > 0 and books.codes[256 * book + pair] == stream.short_code(u16(bits), length)
      seen.add(pair)
    }

    expect seen.size == frequencies[book].size.pow(2)
  }
}

test "a book wastes less than a twentieth of a bit on a number" {
  for counts in frequencies {
    total = F64(Int(counts.sum()).pow(2))
    waste = (fitted_entries(counts) else panic("it fits")).sum(entry => {
      share = F64(entry.weight) / total
      share * (F64(entry.length) + share.log2())
    })

    expect waste / 2.0 < 0.05
  }
}
