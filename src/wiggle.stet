// Working a stuck tangle loose, by the few slides that let something slip.
import ./slide { Slide, can_slide, slid, slides_in }
import ./tangle { Crossing, Slip, Tangle, after, can_all_slip, is_stuck }

const max_slides = 3

// The crossings once these slides have happened.
pub spec fn slid_by_all(crossings: [Crossing], slides: [Slide]) -> [Crossing] {
  claim result.size == crossings.size

  slide = slides.first() else return crossings
  slid_by_all(slid(crossings, slide), slides[1..])
}

// Each slide was possible when its turn came.
pub spec fn can_all_slide(crossings: [Crossing], slides: [Slide]) -> Bool {
  slide = slides.first() else return true
  can_slide(crossings, slide) and can_all_slide(slid(crossings, slide), slides[1..])
}

// The slides can be made, and then a loop or an overlap can slip.
spec fn loosens(crossings: [Crossing], slides: [Slide]) -> Bool {
  can_all_slide(crossings, slides) and not is_stuck(slid_by_all(crossings, slides))
}

// No series of this many slides, or fewer, lets anything slip.
spec fn resists(crossings: [Crossing], most: Int) -> Bool {
  every slides: List<Slide> {
    if slides.size <= most { not loosens(crossings, slides) }
  }
}

// The first series of just this many slides after which something can slip.
fn first_series(tangle: Tangle, length: Size) -> List<Slide>? {
  claim if result is some(slides) {
    slides.size == length and loosens(tangle.crossings, slides)
  } else {
    every slides: List<Slide> {
      if slides.size == length { not loosens(tangle.crossings, slides) }
    }
  }

  claim terminates
  decreases length

  if length == 0 {
    return if tangle.next_slip() is none { none } else { [] }
  }

  choices = slides_in(tangle)
  for tried, slide in choices {
    invariant every slides: List<Slide> {
      if slides.size == length and choices[..tried].has(slides[0]) {
        not loosens(tangle.crossings, slides)
      }
    }

    if first_series(slide.made_in(tangle), length - 1) is some(rest) { return [slide] + rest }
  }

  none
}

fn shortest_series(tangle: Tangle) -> List<Slide>? {
  claim if result is some(slides) {
    slides.size <= 3
      and loosens(tangle.crossings, slides)
      and resists(tangle.crossings, slides.size - 1)
  } else {
    resists(tangle.crossings, 3)
  }

  for length in 0..=max_slides {
    if first_series(tangle, length) is some(slides) { return slides }
  }

  none
}

fn made_in_turn(slides: [Slide], tangle: Tangle) -> Tangle {
  proved require can_all_slide(tangle.crossings, slides)
  claim result.crossings == slid_by_all(tangle.crossings, slides)
  claim terminates
  decreases slides.size

  slide = slides.first() else return tangle
  made_in_turn(slides[1..], slide.made_in(tangle))
}

// A series of slides, and the slips of the pull that followed it.
pub data Round { slides: List<Slide>, slips: List<Slip> }

// The rounds in the order that they happened, and the tangle that they left.
pub data Wiggle { rounds: List<Round>, remains: Tangle }

// The crossings that are left once these rounds have happened.
pub spec fn after_rounds(crossings: [Crossing], rounds: [Round]) -> [Crossing] {
  round = rounds.last() else return crossings
  after(slid_by_all(after_rounds(crossings, rounds[..rounds.size - 1]), round.slides), round.slips)
}

// The round's slides are as few as will let anything slip, and its pull goes on until nothing does.
pub spec fn is_round(crossings: [Crossing], round: Round) -> Bool {
  loosened = slid_by_all(crossings, round.slides)
  round.slides.size <= 3
    and loosens(crossings, round.slides)
    and resists(crossings, round.slides.size - 1)
    and can_all_slip(loosened, round.slips)
    and is_stuck(after(loosened, round.slips))
}

pub spec fn are_rounds(crossings: [Crossing], rounds: [Round]) -> Bool {
  round = rounds.last() else return true
  earlier = rounds[..rounds.size - 1]
  are_rounds(crossings, earlier) and is_round(after_rounds(crossings, earlier), round)
}

pub fn Wiggle.of(tangle: Tangle) -> Wiggle {
  claim are_rounds(tangle.crossings, result.rounds)
  claim result.remains.crossings == after_rounds(tangle.crossings, result.rounds)
  claim resists(result.remains.crossings, 3)
  claim terminates

  var rounds = List<Round>(), remains = tangle
  loop {
    invariant remains.crossings == after_rounds(tangle.crossings, rounds)
    decreases remains.crossings.size

    slides = shortest_series(remains) else return Wiggle { rounds, remains }
    pull = made_in_turn(slides, remains).pull()
    remains = pull.remains
    rounds.push(Round { slides, slips: pull.slips })
  }
}
