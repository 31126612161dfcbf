// What the two searches for calls that clear some views share. One looks for calls that mislead, in
// misleading.stet, and the other for the ways that a sniff can advise, in ways.stet.
import ./braid { Crossing, Pass, traced_pass }
import ./found { crossings_of, found_by, most_seen_by, pair_of, shortfalls_add_up }
import ./proofs/views { are_interchangeable, slipping_past_changes_nothing }
import ./trio { Trio, add_or_cancel }

part proofs/search

// One view for each of some trios.
pub type Views = List<List<Pass>>

pub spec fn are_views_of(views: [List<Pass>], trios: [Trio], braid: [Crossing]) -> Bool {
  views.size == trios.size and every at, trio in trios { views[at] == trio.seen(braid) }
}

// These trios' views all hang straight.
pub spec fn are_clear(trios: [Trio], braid: [Crossing]) -> Bool {
  every trio in trios { trio.seen(braid).size == 0 }
}

// This lets `every` go over lists of calls of any length.
pub spec data Calls { list: [Crossing] }

pub fn after_pass(trios: [Trio], take views: Views, pass: Pass) -> Views {
  proved require views.size == trios.size
  claim result.size == trios.size
  claim every at, trio in trios { result[at] == trio.seen_after((old views)[at], pass) }

  for at, trio in trios {
    if trio.sees(pass) { add_or_cancel(edit views[at], pass) }
  }

  views
}
