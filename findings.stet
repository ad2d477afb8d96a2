// What a hold has to tell staff. These are only the terms for claims, and `judge` is the code.

part of attempts

// Whether the hold is this attempt's, and its findings are the whole truth and nothing else.
pub spec fn Attempt.is_reported_by(self, hold: Hold, ending: Ending, styles: Styles) -> Bool {
  (every finding in hold.findings { @bears_out(finding, hold.fed, ending, styles) })
    and @has_each_bad_feed_in(hold.findings, hold.fed, styles)
    and (every fault in [Fault.too_many, :too_few, :jammed, :out_of_sequence] {
      if @has_stack_fault(fault, hold.fed, ending, styles) {
        any finding in hold.findings { finding.fault == fault }
      }
    })
    and has_no_repeats(hold.findings)
}

// Whether each finding names some position, and none where no sheet could lie. A feed takes two
// sheets at most, it takes two readings to show a sheet with no position, and one more may have
// jammed.
pub spec fn Attempt.is_within_reach(self, hold: Hold) -> Bool {
  paper = 2 * hold.fed + @unplaced_readings() / 2
  every finding in hold.findings {
    reach = max(Int(hold.card.count), paper + Int(finding.fault is :jammed))
    1 <= finding.first <= finding.last <= reach
  }
}

// How many readings have a feed number that's out of sequence, less the two that each number after
// the card's has room for.
spec fn Attempt.unplaced_readings(self) -> Int {
  @readings.entry_list().sum(entry => unplaced_among(entry.value.size, entry.key))
}

spec fn unplaced_among(readings: Int, position: Int) -> Int {
  if position <= 0 { readings } else if readings >= 4 { readings - 2 } else { 0 }
}

// The deepest that a feed's paper may lie, if each suspected double feed down to it was two sheets.
spec fn Attempt.deepest(self, position: Int, styles: Styles) -> Int {
  position + @double_feeds_to(position, styles)
}

spec fn Attempt.double_feeds_to(self, position: Int, styles: Styles) -> Int {
  decreases position
  claim 0 <= result <= max(position, 0)

  if position <= 0 { return 0 }
  is_double = @fault_at(position, styles) is some(:too_long | :mixed_styles | :same_side)
  @double_feeds_to(position - 1, styles) + Int(is_double)
}

spec fn Attempt.fault_at(self, position: Int, styles: Styles) -> Fault? {
  if fault_of(@pages_at(position), styles) is some(fault) { return fault }
  if @is_good_at(position, styles) { none } else { :foreign_style }
}

// Whether some feed number isn't after the card's, or has two whole sheets' readings.
spec fn Attempt.is_out_of_sequence(self) -> Bool {
  any position: Int {
    @pages_at(position).size >= if position <= 0 { 1 } else { 4 }
  }
}

// Whether the stack as a whole has this fault.
spec fn Attempt.has_stack_fault(
  self,
  fault: Fault,
  fed: Int,
  ending: Ending,
  styles: Styles,
) -> Bool {
  match fault {
    :too_many => fed > @card.count
    :too_few => {
      ending is not :jam and not @is_out_of_sequence() and @deepest(fed, styles) < @card.count
    }
    :jammed => ending is :jam
    :out_of_sequence => @is_out_of_sequence()
    else => false
  }
}

// Whether the attempt has the finding's fault, at just those positions.
spec fn Attempt.bears_out(
  self,
  finding: Finding,
  fed: Int,
  ending: Ending,
  styles: Styles,
) -> Bool {
  bottom = @deepest(fed, styles) + @unplaced_sheets()
  has_fault = @has_stack_fault(finding.fault, fed, ending, styles)
  match finding.fault {
    :too_many => has_fault and finding.first == @card.count + 1 and finding.last == bottom
    :jammed => has_fault and finding.first == max(fed, 1) and finding.last == bottom + 1
    :too_few | :out_of_sequence => {
      has_fault and finding.first == 1 and finding.last == max(bottom, Int(@card.count))
    }
    else => @has_bad_feeds(finding, fed, styles)
  }
}

// Whether the finding is about one feed that has its fault, or about a run of unread feeds.
spec fn Attempt.has_bad_feeds(self, finding: Finding, fed: Int, styles: Styles) -> Bool {
  first = finding.first
  end = finding.last - @double_feeds_to(first, styles)
  1 <= first <= end <= fed
    and @fault_at(first, styles) == finding.fault
    and if finding.fault is :unread {
      (first == 1 or @pages_at(first - 1).size > 0)
        and every position in first..=end { @pages_at(position).size == 0 }
    } else {
      end == first
    }
}

// Whether staff will come to each bad feed's paper, however many of the suspected double feeds were
// really two sheets.
spec fn Attempt.has_each_bad_feed_in(self, findings: [Finding], fed: Int, styles: Styles) -> Bool {
  every position in 1..=fed {
    if @fault_at(position, styles) is some(fault) {
      any finding in findings {
        finding.fault == fault
          and finding.first <= position
          and @deepest(position, styles) <= finding.last
      }
    }
  }
}

spec fn has_no_repeats(findings: [Finding]) -> Bool {
  every at, finding in findings {
    every earlier in 0..at {
      findings[earlier].fault != finding.fault or findings[earlier].first != finding.first
    }
  }
}
