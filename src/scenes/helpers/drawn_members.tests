// A family whose members add and remove one another and replace tokens at random. Everyone keeps
// each token that they're ever shown, and uses it as if it were their own.
import random { Rng }
import ./people { Person, sign_up }
import ./replies { object }

// `shown_to` has members' ids. One that `is_private` came from signing up or replacing their own.
data Token { holder: Person, is_parent: Bool, shown_to: List<Int>, is_private: Bool }

// `working` has the tokens that should work, and `stopped` all the others that there have been.
pub type Members {
  ids: List<Int>,
  parent_ids: List<Int>,
  working: List<Token>,
  stopped: List<Token> = [],
}

pub fn found() -> Members {
  ann = sign_up("ann")
  token = Token { holder: copy ann, is_parent: true, shown_to: [ann.id], is_private: true }
  Members { ids: [ann.id], parent_ids: [ann.id], working: [token] }
}

pub fn Members.change(edit self, edit rng: Rng) {
  // Parents do most of it, since the others are refused nearly everything.
  sender = copy rng.choice(@working.filter(token => token.is_parent or rng.chance(0.3)))
    else panic("a parent's token works")
  user = rng.choice(sender.shown_to) else panic("someone was shown it")
  id = if rng.chance(0.25) {
    sender.holder.id
  } else {
    rng.choice(@ids) else panic("the sender is a member")
  }

  match rng.below(3) {
    0 => @add(sender, user, is_parent: rng.chance(0.7))
    1 => @replace(sender, user, id)
    else => @remove(sender, user, id)
  }

  expect @working.any(token => token.is_parent)
  for token in @working { expect token.holder.get("").status() == 200 }
  for token in @stopped { expect token.holder.get("").status() == 401 }
}

// In these, `user` is whoever really sends the request with the sender's token.
fn Members.add(edit self, sender: Token, user: Int, is_parent: Bool) {
  role = if is_parent { "parent" } else { "member" }
  reply = sender.holder.post("/members", object("'name':'lou','role':'{role}'"))
  expect reply.status() == if sender.is_parent { 201 } else { 403 }
  if reply.status() != 201 { return }

  id = reply.int_at("member_id")
  @ids.push(id)
  if is_parent { @parent_ids.push(id) }
  holder = Person { ..sender.holder.with_token(reply), id }
  @working.push(Token { holder, is_parent, shown_to: [user, id], is_private: false })
}

fn Members.replace(edit self, sender: Token, user: Int, id: Int) {
  is_own = id == sender.holder.id
  reply = sender.holder.post("/members/{id}/token", "")

  // Even if that reply were lost, a parent could get in.
  expect @working.any(token => token.is_parent and token.holder.get("").status() == 200)

  is_refused = is_own and @is_only_parent(sender)
  expect reply.status()
    == if not is_own and not sender.is_parent { 403 } else if is_refused { 409 } else { 201 }
  if reply.status() != 201 { return }

  @stop(token => token.holder.id == id)
  @working.push(Token {
    holder: Person { ..sender.holder.with_token(reply), id },
    is_parent: @parent_ids.has(id),
    shown_to: if is_own { [user] } else { [user, id] },
    is_private: is_own,
  })
}

fn Members.remove(edit self, sender: Token, user: Int, id: Int) {
  is_own = id == sender.holder.id
  is_other_parent = not is_own and @parent_ids.has(id)
  reply = sender.holder.delete("/members/{id}")

  // Whatever the rules below say, a parent whom someone else removes is left with no way in.
  if reply.status() == 204 and is_other_parent and user != id {
    for token in (@working + @stopped).filter(token => token.shown_to.has(id)) {
      expect token.holder.get("").status() == 401
    }
  }

  is_refused = if is_own {
    @is_only_parent(sender)
  } else {
    is_other_parent and not sender.is_private
  }

  expect reply.status() == if not sender.is_parent { 403 } else if is_refused { 409 } else { 204 }
  if reply.status() != 204 { return }

  @ids.retain(other => other != id)
  @parent_ids.retain(other => other != id)
  @stop(token => token.holder.id == id or (is_other_parent and token.holder.id != sender.holder.id))
}

fn Members.is_only_parent(self, sender: Token) -> Bool {
  sender.is_parent and @working.count(token => token.is_parent) == 1
}

fn Members.stop(edit self, is_stopped: fn(Token) -> Bool) {
  @stopped.append(@working.filter(is_stopped))
  @working.retain(token => not is_stopped(token))
}
