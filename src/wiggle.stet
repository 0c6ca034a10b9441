// Working a stuck tangle loose, by the few slides that let something slip.
import ./slide { Slide, slides_in }
import ./tangle { Slip, Tangle }

const max_slides = 3

// The first series of just this many slides after which something can slip.
fn first_series(tangle: Tangle, length: Size) -> List<Slide>? {
  if length == 0 {
    return if tangle.next_slip() is none { none } else { [] }
  }

  for slide in slides_in(tangle) {
    if first_series(slide.made_in(tangle), length - 1) is some(rest) { return [slide] + rest }
  }

  none
}

fn shortest_series(tangle: Tangle) -> List<Slide>? {
  for length in 0..=max_slides {
    if first_series(tangle, length) is some(slides) { return slides }
  }

  none
}

// A series of slides, and the slips of the pull that followed it.
pub data Round { slides: List<Slide>, slips: List<Slip> }

// The rounds in the order that they happened, and the tangle that they left.
pub data Wiggle { rounds: List<Round>, remains: Tangle }

pub fn Wiggle.of(tangle: Tangle) -> Wiggle {
  var rounds = List<Round>(), remains = tangle
  loop {
    slides = shortest_series(remains) else return Wiggle { rounds, remains }
    for slide in slides { remains = slide.made_in(remains) }

    pull = remains.pull()
    remains = pull.remains
    rounds.push(Round { slides, slips: pull.slips })
  }
}
