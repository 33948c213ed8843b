// Which bypass is proposed, of all that take in the suspect spans.
part of job

// A spare, the two ends to splice it in at, and how long that takes.
pub data Offer { wire: Text, is_proven: Bool, ends: Stretch, seconds: Int }

// Whether a spare can bypass the fault. Only `Job.repair` decides this.
pub type Verdict =
  | proposed(Offer)
  | list_spares
  // Every spare has failed, but the search isn't over, so a shorter bypass may yet work.
  | find_span_first
  | impossible

pub data Repair {
  // This is all the spans that are still suspect.
  fault: Stretch,
  is_searching: Bool,
  // The gap runs between the nearest places round the fault that can be reached.
  gap: Stretch,
  verdict: Verdict,
}

// The ends of the bypass that's proposed, or the gap's if there's none.
pub fn Repair.ends(self) -> Stretch {
  if @verdict is :proposed(offer) { offer.ends } else { @gap }
}

pub fn Repair.is_proven(self) -> Bool { @verdict is :proposed(offer) and offer.is_proven }

pub fn Repair.needs_spare_test(self) -> Bool {
  @verdict is :proposed(offer) and not offer.is_proven
}

// This doesn't call `step`, whose ranking of the boxes is slow.
pub fn Job.current_repair(self) -> Repair? {
  claim if @step() returns step {
    match step {
      :test_next(_) => result is some(it) and it.is_searching and it.fault == @suspects()
      :found(fault) => result is some(it) and not it.is_searching and it.fault == fault
      :unexplained(_) => result is none
    }
  }

  claim if result is some(it) { it == @repair(@suspects()) }

  // One harm would be to have her splice in a spare that leaves the break in the circuit.
  claim every broken in 0..@cable.span_count() {
    if every taken in @results { taken.is_true_of(@cable, broken) } {
      result is some(repair) and repair.ends().has_span(broken)
    }
  }

  // Another would be to have her test a spare, or splice it, in a lane that she can't close.
  claim if @cable.has_no_closures and result is some(repair) {
    every index, box in @cable.boxes {
      if box.access == :in_lane {
        index + 1 != repair.ends().from and index + 1 != repair.ends().to
      }
    }
  }

  // Another would be to give up on the spares while a test could still narrow the gap.
  claim if @step() returns step {
    if result is some(repair) and repair.verdict is :impossible { step is :found(_) }
  }

  if readings.find_conflict(@cable.span_count(), @readings()) is not none { return none }
  @repair(@suspects())
}

fn Job.repair(self, fault: Stretch) -> Repair {
  require fault.from < fault.to <= @cable.span_count()
  claim result.fault == fault
  claim result.is_searching == any box in fault.from + 1..fault.to { @cable.can_reach(box) }
  claim result.gap.from <= fault.from and fault.to <= result.gap.to <= @cable.span_count()
  claim result.ends().covers(result.gap) and result.ends().to <= @cable.span_count()

  // The gap only goes past boxes that can't be reached.
  claim every box in result.gap.from + 1..=fault.from { not @cable.can_reach(box) }
  claim every box in fault.to..result.gap.to { not @cable.can_reach(box) }

  // Neither the spare's test nor its splices are asked for at an unreachable box.
  claim @cable.can_reach(result.gap.from) and @cable.can_reach(result.gap.to)
  claim @cable.can_reach(result.ends().from) and @cable.can_reach(result.ends().to)
  claim if result.verdict is :proposed(offer) and offer.is_proven {
    any it in @spare_tests() {
      it.wire == offer.wire
        and it.is_good
        and it.over.from <= offer.ends.from
        and offer.ends.to <= it.over.to
    }
  }

  claim match result.verdict {
    :proposed(offer) => @spares.has(offer.wire)
      and not failed_inside(offer.wire, offer.ends, @spare_tests())
      and offer.is_proven == is_trusted(offer.wire, offer.ends, @spare_tests())
    :list_spares => @spares.is_empty()
    :find_span_first => result.is_searching and have_all_failed(@spares, result.gap, @spare_tests())
    :impossible => not result.is_searching and have_all_failed(@spares, result.gap, @spare_tests())
  }

  claim every wire in @spares {
    if is_trusted(wire, result.gap, @spare_tests()) { result.is_proven() }
  }

  claim if result.verdict is :proposed(offer) {
    offer.seconds == @stated_seconds(offer.ends, offer.is_proven)
  }

  // If the rules allow any bypass, one is proposed, and no other comes before it.
  claim every from in 0..=fault.from {
    every to in fault.to..=@cable.span_count() {
      every wire in @spares {
        if @allows(wire, Stretch { from, to }) {
          result.verdict is :proposed(offer) and @is_no_worse(offer, wire, Stretch { from, to })
        }
      }
    }
  }

  // The harm would be to splice into a wire that she has recorded as failing between the ends.
  claim if result.verdict is :proposed(offer) and offer.is_proven {
    every taken in @spare_results {
      if taken.wire == offer.wire and taken.lies_within(@cable, offer.ends) { taken.is_good }
    }
  }

  // Another would be to have her replace the cable when no spare has been seen to fail.
  claim if result.verdict is :impossible {
    any taken in @spare_results { not taken.is_good }
  }

  survey = @cable.survey()
  is_searching = survey.points[fault.from + 1..fault.to].any(it => it.test_seconds is not none)
  gap = bypass.gap_around(survey, fault)
  offers = @offers_around(gap)
  verdict: Verdict = if offers.min_by(it => @order(it)) is some(best) {
    prove every other in offers {
      every wire in @spares {
        if @allows(wire, other.ends) { @is_no_worse(best, wire, other.ends) }
      }
    } by {
      @order_agrees_with_rank(best, other)
    }

    // A spare that's proven over the gap has an offer there, so the best offer is proven too.
    prove if bypass.choose(@spares, gap, @spare_tests())?.is_proven else false {
      any it in offers { it.ends == gap and it.is_proven }
    }

    :proposed(best)
  } else if @spares.is_empty() {
    :list_spares
  } else if is_searching {
    :find_span_first
  } else {
    :impossible
  }

  Repair { fault, is_searching, gap, verdict }
}

fn Job.order(self, offer: Offer) -> (Bool, Int, Int, Int) {
  length = @cable.distance(offer.ends.from, offer.ends.to)
  (not offer.is_proven, offer.seconds, length, offer.ends.from)
}

// An offer for each pair of ends that takes in the gap and has a spare that isn't ruled out.
fn Job.offers_around(self, gap: Stretch) -> List<Offer> {
  require gap.from < gap.to <= @cable.span_count()
  claim every it in result { it.ends.covers(gap) and @is_sound(it) }
  claim every from in 0..=gap.from {
    every to in gap.to..=@cable.span_count() { @has_offer_if_allowed(result, from, to) }
  }

  (survey, tests) = (@cable.survey(), @spare_tests())
  var offers = List<Offer>()
  for from in 0..=gap.from {
    for to in gap.to..=@cable.span_count() {
      invariant every done in 0..from {
        every end in gap.to..=@cable.span_count() { @has_offer_if_allowed(offers, done, end) }
      }

      invariant every done in gap.to..to { @has_offer_if_allowed(offers, from, done) }

      if not @cable.can_reach(from) or not @cable.can_reach(to) { continue }
      ends = Stretch { from, to }
      Choice { wire, is_proven } = bypass.choose(@spares, ends, tests) else continue
      seconds = @bypass_seconds(survey, ends, is_proven)
      offers.push(Offer { wire, is_proven, ends, seconds })
    }
  }

  offers
}

spec fn Job.is_sound(self, offer: Offer) -> Bool {
  offer.ends.from < offer.ends.to <= @cable.span_count()
    and @cable.can_reach(offer.ends.from)
    and @cable.can_reach(offer.ends.to)
    and bypass.choose(@spares, offer.ends, @spare_tests())
      == Choice { wire: offer.wire, is_proven: offer.is_proven }
    and offer.seconds == @stated_seconds(offer.ends, offer.is_proven)
}

spec fn Job.has_offer_if_allowed(self, offers: [Offer], from: Size, to: Size) -> Bool {
  ends = Stretch { from, to }
  if any wire in @spares { @allows(wire, ends) } {
    any it in offers { it.ends == ends }
  } else {
    true
  }
}

spec fn Job.allows(self, wire: Str, ends: Stretch) -> Bool {
  @cable.can_reach(ends.from)
    and @cable.can_reach(ends.to)
    and not failed_inside(wire, ends, @spare_tests())
}

spec fn Job.is_no_worse(self, offer: Offer, wire: Str, other: Stretch) -> Bool {
  opaque

  offer.ends.from < offer.ends.to <= @cable.span_count()
    and other.from < other.to <= @cable.span_count()
    and @rank(offer.wire, offer.ends) <= @rank(wire, other)
}

proof fn Job.order_agrees_with_rank(self, best: Offer, other: Offer) {
  require @is_sound(best) and @is_sound(other) and @order(best) <= @order(other)
  claim every wire in @spares {
    if @allows(wire, other.ends) { @is_no_worse(best, wire, other.ends) }
  }

  // Every span has some length, so only an offer with the same ends can tie in everything.
  prove if @order(best) == @order(other) { best.ends == other.ends }
}

// Bypasses go in this order: proven, quickest, shortest, nearest the cabinet, and first listed.
spec fn Job.rank(self, wire: Str, ends: Stretch) -> (Bool, Int, Int, Int, Int) {
  require ends.from < ends.to <= @cable.span_count()

  is_proven = is_trusted(wire, ends, @spare_tests())
  (
    not is_proven,
    @stated_seconds(ends, is_proven),
    @cable.spans()[ends.from..ends.to].sum(span => Int(span.length)),
    ends.from,
    position(wire, @spares),
  )
}

// The page gives this as its reason for ends that are wider than the gap.
pub proof fn Job.wider_ends_are_quicker(self, repair: Repair) {
  require repair.fault.from < repair.fault.to <= @cable.span_count()
  require repair == @repair(repair.fault) and repair.ends() != repair.gap
  claim repair.verdict is :proposed(offer)
    and offer.seconds < @stated_seconds(repair.gap, offer.is_proven)

  if repair.verdict is :proposed(offer) {
    // The same spare would do over the gap, as proven and shorter, so only time favors these ends.
    prove @allows(offer.wire, repair.gap)
    prove @is_no_worse(offer, offer.wire, repair.gap)
    prove is_trusted(offer.wire, repair.gap, @spare_tests()) == offer.is_proven
    prove @rank(offer.wire, repair.gap).2 < @rank(offer.wire, offer.ends).2
  }
}

spec fn SpareResult.lies_within(self, cable: Cable, ends: Stretch) -> Bool {
  (any point in ends.from..=ends.to { cable.is_at(point, @from) })
    and (any point in ends.from..=ends.to { cable.is_at(point, @to) })
}
