import ./helpers { wandered }

test "every crossing is either narrated as slipping away or listed as left" (seed: u64) {
  meadow = wandered(seed)
  lines = tell(meadow, meadow.tangle().pull())
  slips = lines.filter(line => line.starts_with("The loop at") or line.starts_with("At crossings"))
  slipped = slips.flat_map(line => line.words().filter_map(word => word.trim_suffix(",").to_int()))
  for number in 1..=meadow.tangle().crossings.size {
    is_left = ["over", "under"].all(level => lines.any(line => {
      line.contains("{level} {number},") or line.contains("{level} {number}.")
    }))

    expect slipped.count(each => each == number) == if is_left { 0 } else { 1 }
  }
}
