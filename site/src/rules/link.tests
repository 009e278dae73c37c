import ./name { tidy_name }
import ./samples { cells, comet, comet_with, my_spots }
import ./shipyard { build_round }

fn offer_of(sent: Challenge) -> Invitation { :challenge(Rival.of(sent) else panic("impossible")) }

// People have links like this one, so it has to go on meaning the same.
const comets_query =
  "voyage=4242&rival=c81098a3ed5a15803bc72f9e260aa8942e05c2e769" + "38b5a0d58939ad1b3f275e1ce81b"

test "Comet's link gives Comet, whatever a chat app adds to it" {
  expect query_for(comet) == comets_query
  expect invitation_in(comets_query + each("", "&from=chat")) == offer_of(comet)
}

type VoyageNumber = Int where it >= 1

test "any finished voyage comes back from its link, which a chat app would keep whole" (
  number: VoyageNumber,
  typed: Text,
  is_practice: Bool,
  is_replay: Bool,
  seed: u32,
) {
  set_time_limit(3m)
  var rng = random.new(seed)
  crews = List.filled_by(levels.size, index => {
    round = build_round(number, index)
    var free = round.deck.free_cells()
    rng.shuffle(edit free)
    free.truncate(round.crew.size)
    free
  })

  sent = Challenge { number, name: tidy_name(typed), is_practice, is_replay, crews }
  expect invitation_in(query_for(sent)) == offer_of(sent)
  code = query_for(sent).strip_prefix("voyage={number}&rival=") else panic("no code")
  expect code.bytes.all(c => c is 'a'..='z' | '0'..='9')
}

test "a link with impossible spots is damaged, and still has its number" {
  sent = each(
    comet_with(0, cells("H8 H8")),
    comet_with(0, cells("H8 F7")),
    comet_with(5, my_spots[5][..4]),
  )
  expect invitation_in(query_for(sent)) == :damaged(4242)
}

test "a link that's cut anywhere is damaged, unless that leaves an old link" {
  query = query_for(Challenge { ..comet, name: each("Comet", "", "星") })
  for size in 1..query.size {
    expected: Invitation = match size {
      1..=7 => :damaged(none)
      8..=11 => :voyage([4, 42, 424, 4242][size - 8])
      else => :damaged(4242)
    }

    expect invitation_in(query.first_bytes(size)) == expected
  }
}

test "a code with a wrong manner, a broken name, more on its end or another number is damaged" {
  for (at, byte) in [(0, u8(2)), (1, u8(2)), (3, u8(0xc0)), (4, end_of_part)] {
    var bytes = pack(comet)
    bytes[at] = byte
    expect invitation_in("voyage=4242&rival={codec.hex(masked(4242, bytes))}") == :damaged(4242)
  }

  expect invitation_in(comets_query + "00") == :damaged(4242)
  expect invitation_in(comets_query.replace("=4242&", "=7&")) == :damaged(7)
  expect invitation_in(comets_query.replace("=4242&", "=0&")) == :damaged(none)
}

test "noise is damaged" (noise: List<u8>) {
  expect invitation_in("voyage=4242&rival={codec.hex(noise)}") == :damaged(4242)
}

test "an old link isn't damaged, and nor is an address that was never a challenge" {
  for query in ["voyage=4242", "voyage=4242&ref=chat", "r=1&voyage=4242"] {
    expect invitation_in(query) == :voyage(4242)
  }

  for query in ["", "voyage=abc", "voyage=-3", "v=2"] { expect invitation_in(query) == :nothing }
}
