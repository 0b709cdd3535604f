// Limits each token to half of the server's connections, so that none can lock the others out.
// It goes by the token and not by its name, which several tokens may share.

pub shared port Places = Quota { reserve, release, free_room }

// One signed-in connection's place. It's given back however that connection's task ends.
pub unique type Place { token: Text, id: Int } cleanup Places.release(token, id)

// A cleanup may run twice, so this keeps each place's id and not just a count.
pub type Quota { room: Size, held: Map<Text, Set<Int>> = Map(), next_id: Int = 0 }
  // No token holds more than half of the room, rounded up.
  claim every _, ids in @held { 2 * ids.size <= @room + 1 }
  claim every _, ids in @held {
    every id in ids { id <= @next_id }
  }

pub fn Quota.new(room: Size) -> Quota { Quota { room } }

spec fn Quota.held_by(self, token: Text) -> Int { @held.get(token)?.size else 0 }

fn Quota.reserve(edit self, token: Text) -> Place? {
  // A token is only refused for the places that it holds itself.
  claim (result is not none) == (2 * (old self).held_by(token) < @room)

  // Each place that's given out counts against its own token, and no other.
  claim every holder: Text {
    given = if holder == token and result is not none { 1 } else { 0 }
    @held_by(holder) == (old self).held_by(holder) + given
  }

  edit ids = @held.get_or_insert(token, Set())
  if ids.size >= @room.ceil_div(2) { return none }
  @next_id += 1
  ids.add(@next_id)
  Place { token, id: @next_id }
}

fn Quota.release(edit self, token: Text, id: Int) {
  if edit @held.get(token) is some(ids) { ids.swap_remove(id) }
}

// The room that no token holds.
fn Quota.free_room(self) -> i128 { @room - @held.map((_, ids) => i128(ids.size)).sum() }
