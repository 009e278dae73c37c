// A challenge's link, as in ?voyage=4242&rival=9f3a…, and what a link offers whoever opens it.
import codec
import random
import url

import ./cell { Cell, reach }
import ./challenge { Challenge }
import ./levels { levels }
import ./rival { Rival }

pub type Invitation = nothing | voyage(number: Int) | challenge(Rival) | damaged(number: Int?)

// The part of the link that follows its question mark.
pub fn query_for(sent: Challenge) -> Text {
  "voyage={sent.number}&rival={codec.hex(masked(sent.number, pack(sent)))}"
}

pub fn invitation_in(query: Str) -> Invitation {
  number = voyage_number(url.find_param(query, "voyage") else "")
  if url.find_param(query, "rival") is some(code) {
    return if rival_in(number, code) is some(rival) { :challenge(rival) } else { :damaged(number) }
  }

  if is_cut_before_code(query) { return :damaged(number) }
  if number is some(chosen) { :voyage(chosen) } else { :nothing }
}

pub fn voyage_number(text: Str) -> Int? {
  parsed = try text.to_int()
  if parsed >= 1 { parsed } else { none }
}

fn rival_in(number: Int?, code: Str) -> Rival? {
  voyage = try number
  Rival.of(try unpack(voyage, masked(voyage, try codec.from_hex(code))))
}

fn is_cut_before_code(query: Str) -> Bool {
  match query.cut('&') {
    (first, some(rest)) => first.starts_with("voyage=") and "rival".starts_with(rest)
    (first, none) => not first.is_empty() and "voyage=".starts_with(first)
  }
}

// This hides the spots from a glance, and no more. Masking twice gives the bytes back. Like the
// shipyard, it draws only by `below`, so that a link goes on working in later releases.
fn masked(number: Int, bytes: [u8]) -> List<u8> {
  mask = mask_for(number, bytes.size)
  List.filled_by(bytes.size, at => bytes[at] ^ mask[at])
}

fn mask_for(number: Int, size: Size) -> List<u8> {
  var rng = random.new(number)
  List.filled_by(size, _ => u8(rng.below(256)))
}

// The parts are how it was played, the name and each crew. Each ends in this byte, which is in no
// text and is no cell, so a code that's cut short has too few of them.
const end_of_part: u8 = 255
const floor_width = 2 * reach + 1

fn pack(sent: Challenge) -> List<u8> {
  manner: List<u8> = [if sent.is_practice { 1 } else { 0 }, if sent.is_replay { 1 } else { 0 }]
  var parts: List<List<u8>> = [manner, sent.name.bytes]
  for crew in sent.crews { parts.push(crew.map(cell => cell_byte(cell))) }
  parts.flat_map(part => part + [end_of_part])
}

fn unpack(number: Int, bytes: [u8]) -> Challenge? {
  parts = (try bytes.strip_suffix([end_of_part])).split(end_of_part).list()
  if parts.size != 2 + levels.size { return none }
  [practice, replay] = parts[0] else return none
  if practice > 1 or replay > 1 { return none }
  Challenge {
    number,
    name: try parts[1].utf8(),
    is_practice: practice == 1,
    is_replay: replay == 1,
    crews: parts[2..].map(crew => crew.map(byte => cell_for(byte))),
  }
}

fn cell_byte(cell: Cell) -> u8 {
  require cell.is_floor()

  u8((cell.row + reach) * floor_width + cell.column + reach)
}

fn cell_for(byte: Int) -> Cell { Cell(byte % floor_width - reach, byte / floor_width - reach) }
