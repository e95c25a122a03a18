// A herd check: which cow's turn it is, and what has been said of those before her.
import json { Json }
import ./herd { Herd, HerdCow, herd_size }
import ./legs { Answer }

// Names one cow of one check, so that a tab that has fallen behind can't act on some other cow.
// Cows are numbered from 1.
pub data Turn { check: Text, number: Int }

pub data CalledCow { key number: Int, cow: HerdCow, called: Answer }

// The herd is private, so until the last call no screen can learn of any cow but the one who has
// been sent in.
pub type Check {
  pub readonly id: Text,
  herd: Herd,
  pub readonly calls: List<Answer> = [],
  pub readonly is_sent_in: Bool = false,
}
  claim @calls.size + (if @is_sent_in { 1 } else { 0 }) <= herd_size

pub Check is Json

pub fn Check.new(id: Str, take herd: Herd) -> Check {
  claim result.id == id and result.herd == herd and result.calls == [] and not result.is_sent_in

  Check { id, herd }
}

pub fn Check.is_finished(self) -> Bool { @calls.size == herd_size }

pub fn Check.turn(self) -> Turn? {
  if @is_finished() { none } else { Turn { check: @id, number: @calls.size + 1 } }
}

// The cow who has been sent in, and awaits her call.
pub fn Check.awaiting(self) -> HerdCow? {
  claim result == if @is_sent_in { some(@herd[@calls.size]) } else { none }

  if @is_sent_in { @herd[@calls.size] } else { none }
}

// Returns whether she sets off, which she does only the first time that it's asked.
pub fn Check.send_in(edit self, turn: Turn) -> Bool {
  claim result
    == (turn.check == @id and turn.number == @calls.size + 1 <= 20 and not old @is_sent_in)
  claim self == Check { ..old self, is_sent_in: result or old @is_sent_in }

  if @is_sent_in or @turn() != turn { return false }
  @is_sent_in = true
  true
}

// Returns whether the call is taken. It's for the cow that `turn` names, or for none.
pub fn Check.call(edit self, turn: Turn, called: Answer) -> Bool {
  claim result == (turn.check == @id and turn.number == old @calls.size + 1 and old @is_sent_in)
  claim if result { @calls == old @calls + [called] and not @is_sent_in } else { self == old self }

  // The herd is never dealt again, the first call on a cow stands, and no call goes to another cow.
  claim @id == old @id and @herd == old @herd
  claim every index, earlier in old @calls { @calls[index] == earlier }
  claim if result {
    @calls.size == turn.number and @calls[turn.number - 1] == called
  }

  if not @is_sent_in or @turn() != turn { return false }
  @is_sent_in = false
  @calls.push(called)
  true
}

// Every cow with her call, once they've all been called.
pub fn Check.results(self) -> List<CalledCow>? {
  claim (result is none) == (@calls.size < 20)
  claim if result is some(cows) {
    cows.size == 20 and every index, one in cows {
      one.number == index + 1 and one.cow == @herd[index] and one.called == @calls[index]
    }
  }

  if not @is_finished() { return none }
  List.filled_by(herd_size, index => CalledCow {
    number: index + 1,
    cow: @herd[index],
    called: @calls[index],
  })
}
