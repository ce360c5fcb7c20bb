// Plays long random games on the real exports and on a plain model, which is written from NOTES.md.
// A server that refused everything would keep every rule, so this also tests what must be allowed.
import calls { Seen }
import random
import server/backend { fake_user }
import server/saved_state { Tx }
import ../share/artwork { Decision, Kind, Status }
import ../share/contest { Setup, Team }
import ../share/sheet { Sheet }
import ./battles
import ./characters
import ./decisions { Backlog, Standing }
import ./drawings
import ./gallery { Showing }
import ./hosting { Totals }
import ./reservations
import ./rows { Battle }
import ./scenes { sheet_for, spring_swap }
import ./scoreboard
import ./state { State, closing_time }
import ./teams
import ./desks

// ## The model
// Characters, drawings and reservations go by their places in its lists.

type Move =
  | join(Team)
  | leave
  | invent
  | rewrite(character: Int, sheet: Sheet)
  | remove(character: Int)
  | draw(character: Int, kind: Kind, link: Int)
  | decide(drawing: Int, decision: Decision, has_reason: Bool)
  | turn_down_all(artist: Text, has_reason: Bool)
  | reserve(character: Int)
  | end(reservation: Int)
  | close
  | close_at(Moment)
  | announce

data ModelCharacter { id: Text, owner: Text, sheet: Sheet, is_in_play: Bool = true }

data ModelDrawing {
  id: Text,
  character: Int,
  artist: Text,
  link: Int,
  kind: Kind,
  sheet: Sheet,
  status: Status = :pending,
}

// It stays in the list once it has ended.
data ModelReservation { id: Text, character: Int, owner: Text, artist: Text, ends_at: Moment }

data Model {
  id: Text,
  host: Text,
  now: Moment,
  closes_at: Moment,
  teams: Map<Text, Team> = Map(),
  characters: List<ModelCharacter> = [],
  drawings: List<ModelDrawing> = [],
  reservations: List<ModelReservation> = [],
  is_decided: Bool = false,
}

fn Model.is_open(self) -> Bool { @now < @closes_at }

fn Model.owner_of(self, drawing: ModelDrawing) -> Text { @characters[drawing.character].owner }

fn Model.in_play(self, who: Str) -> Int {
  @characters.count(it => it.owner == who and it.is_in_play)
}

fn Model.has_drawing(self, who: Str) -> Bool {
  @drawings.any(it => it.artist == who and it.status != :withdrawn)
}

fn Model.may_choose_team(self, who: Str) -> Bool {
  has_character = @in_play(who) > 0 or @drawings.any(it => @owner_of(it) == who)
  @is_open() and who != @host and not has_character and not @has_drawing(who)
}

fn Model.may_decide(self, who: Str, drawing: ModelDrawing, decision: Decision) -> Bool {
  if @is_decided or drawing.status == :withdrawn { return false }
  (is_owner, is_host) = (who == @owner_of(drawing), who == @host)
  is_unsettled = drawing.status is :pending | :disputed
  match decision {
    :acknowledge => (is_owner and is_unsettled) or (is_host and drawing.status != :acknowledged)
    :reclassify => is_host
    :dispute => is_owner and drawing.status == :pending
    :turn_down => is_host and drawing.status != :turned_down
    :withdraw => who == drawing.artist and is_unsettled
  }
}

fn Model.backlog(self, artist: Str) -> List<ModelDrawing> {
  @drawings.filter(it => it.artist == artist and it.status is :pending | :disputed)
}

fn Model.standing(self) -> List<ModelReservation> { @reservations.filter(it => @now < it.ends_at) }

fn Model.is_reserved(self, character: Int) -> Bool {
  @standing().any(it => it.character == character)
}

fn Model.may_draw(self, who: Str, character: Int) -> Bool {
  owner = @characters[character].owner
  is_gift = @teams.get(who) == @teams.get(owner)
  @is_open()
    and @in_play(who) > 0
    and @characters[character].is_in_play
    and owner != who
    and (is_gift or not @standing().any(it => it.owner == owner and it.artist != who))
}

fn Model.may_reserve(self, who: Str, character: Int) -> Bool {
  owner = @characters[character].owner
  @may_draw(who, character)
    and @teams.get(who) != @teams.get(owner)
    and not @standing().any(it => it.owner == owner or it.artist == who)
    and not @reservations.any(
      it => it.owner == owner and it.artist == who and @now - it.ends_at < 24h
    )
    and @closes_at - @now > 24h
}

fn Model.allows(self, who: Str, move: Move) -> Bool {
  is_playing = @is_open() and @teams.has(who)
  match move {
    :join(team) => @teams.get(who) == team or @may_choose_team(who)
    :leave => @may_choose_team(who)
    :invent => is_playing and @in_play(who) < 5
    :rewrite(at, _) => @is_open()
      and @characters[at].is_in_play
      and who == @characters[at].owner
      and not @is_reserved(at)
    :remove(at) => {
      must_stay = @is_open() and @has_drawing(who) and @in_play(who) == 1
      @characters[at].is_in_play
        and (who == @host
          or (who == @characters[at].owner and not must_stay and not @is_reserved(at)))
    }
    :draw(at, _, link) => {
      is_repeat = @drawings.any(it => {
        it.character == at and it.artist == who and it.link == link and it.status != :withdrawn
      })

      is_playing and @may_draw(who, at) and not is_repeat
    }
    :decide(at, decision, has_reason) => @may_decide(who, @drawings[at], decision)
      and (has_reason or decision is :acknowledge | :withdraw)
    :turn_down_all(artist, has_reason) =>
      who == @host and has_reason and not @backlog(artist).is_empty()
    :reserve(at) => @may_reserve(who, at)
    :end(at) =>
      @now < @reservations[at].ends_at and (who == @host or who == @reservations[at].artist)
    :close | :close_at(_) => who == @host and not @is_decided
    :announce => who == @host
      and not @is_decided
      and not @is_open()
      and not @drawings.any(it => it.status is :pending | :disputed)
  }
}

fn Model.cut_short(edit self, is_meant: fn(ModelReservation) -> Bool) {
  for edit it in @reservations {
    if is_meant(it) { it.ends_at = min(it.ends_at, @now) }
  }
}

fn Model.close_at(edit self, date: Moment) {
  @closes_at = date
  for edit it in @reservations { it.ends_at = min(it.ends_at, max(@now, date - 24h)) }
}

fn Model.apply(edit self, who: Str, move: Move, new_id: Str) {
  match move {
    :join(team) => @teams[who] = team
    :leave => _ = @teams.swap_remove(who)
    :invent => @characters.push(ModelCharacter { id: new_id, owner: who, sheet: sheet_for("Moss") })
    :rewrite(at, sheet) => @characters[at].sheet = sheet
    :remove(at) => {
      @characters[at].is_in_play = false
      left_with_none = @teams.keys().filter(id => @in_play(id) == 0)
      @cut_short(it => it.character == at or left_with_none.has(it.artist))
    }
    :draw(character, kind, link) => {
      sheet = @characters[character].sheet
      @drawings.push(ModelDrawing { id: new_id, character, artist: who, link, kind, sheet })
      owner = copy @characters[character].owner
      @cut_short(it => it.artist == who and it.owner == owner)
    }
    :decide(at, :acknowledge, _) => @drawings[at].status = :acknowledged
    :decide(at, :dispute, _) => @drawings[at].status = :disputed
    :decide(at, :turn_down, _) => @drawings[at].status = :turned_down
    :decide(at, :withdraw, _) => @drawings[at].status = :withdrawn
    :decide(at, :reclassify, _) => {
      @drawings[at].status = :acknowledged
      @drawings[at].kind = if @drawings[at].kind == :sketch { :finished } else { :sketch }
    }
    :turn_down_all(artist, _) => for edit it in @drawings {
      if it.artist == artist and it.status is :pending | :disputed { it.status = :turned_down }
    }
    :reserve(character) => {
      (owner, ends_at) = (@characters[character].owner, min(@now + 72h, @closes_at - 24h))
      @reservations.push(ModelReservation { id: new_id, character, owner, artist: who, ends_at })
    }
    :end(at) => @reservations[at].ends_at = @now
    :close => @close_at(min(@now, @closes_at))
    :close_at(date) => @close_at(date)
    :announce => @is_decided = true
  }
}

// This goes by the teams as they are now, and not as they were when the drawing was logged.
fn Model.earns(self, drawing: ModelDrawing) -> Bool {
  drawing.status == :acknowledged and @teams.get(drawing.artist) != @teams.get(@owner_of(drawing))
}

fn Model.points_for(self, drawing: ModelDrawing) -> Int {
  theirs = @drawings.filter(it => @earns(it) and @owner_of(it) == @owner_of(drawing))
  place = theirs.find(drawing) else return 0
  values = if drawing.kind == :finished { [10, 8, 6, 4, 2, 1] } else { [5, 4, 3, 2, 1, 1] }
  values[min(place, 5)]
}

fn Model.points_of(self, who: Str) -> Int {
  @drawings.filter(it => it.artist == who).sum(it => @points_for(it))
}

fn Model.total(self, team: Team) -> Int {
  @teams.keys().filter(who => @teams[who] == team).sum(who => @points_of(who))
}

fn Model.is_waiting(self, who: Str) -> Bool {
  @characters.any(it => it.owner == who and it.is_in_play)
    and not @drawings.any(it => @earns(it) and @owner_of(it) == who)
}

fn Model.shown_to(self, who: Str) -> List<ModelDrawing> {
  @drawings.filter(it => {
    it.status is not :withdrawn | :turned_down or [it.artist, @owner_of(it), @host].has(who)
  })
}

fn Model.old_sheet(self, who: Str, drawing: ModelDrawing) -> Sheet? {
  if not [drawing.artist, @owner_of(drawing), @host].has(who) { return none }
  if drawing.sheet == @characters[drawing.character].sheet { none } else { drawing.sheet }
}

// The ids of the first ten others with its link, the count of the rest, and the id of the one that
// the warning is about.
fn Model.same_link(self, who: Str, drawing: ModelDrawing) -> (List<Text>, Int, Text?) {
  sharing = @shown_to(who).filter(it => it.link == drawing.link)
  others = sharing.map(it => it.id).filter(id => id != drawing.id)
  warning: Text? = if sharing[0].artist == drawing.artist { none } else { sharing[0].id }
  (others[..min(others.size, 10)], max(0, others.size - 10), warning)
}

// ## The real exports

// Returns the id of the character, the drawing or the reservation that was added, if any.
fn send(edit db: State, edit tx: Tx, model: Model, who: Str, move: Move) -> Text {
  (user, now, battle) = (fake_user(who), tx.now, model.id)
  match move {
    :join(team) => teams.join(user, edit db, now, battle, team)
    :leave => teams.leave(user, edit db, now, battle)
    :invent => return characters.add(user, edit db, edit tx, battle, sheet_for("Moss"))
    :rewrite(at, sheet) => {
      change = calls.Edit.of(model.characters[at].sheet, sheet)
      _ = characters.update(user, edit db, now, model.characters[at].id, change)
    }
    :remove(at) => {
      seen = Seen.of(model.characters[at].sheet)
      characters.remove(user, edit db, edit tx, model.characters[at].id, seen)
    }
    :draw(at, kind, link) => {
      character = model.characters[at].id
      return drawings.log(user, edit db, edit tx, character, kind, "https://a.example/{link}", "")
    }
    :decide(at, decision, has_reason) => {
      ModelDrawing { id, kind, status, .. } = model.drawings[at]
      (seen, note) =
        (Seen.of(Standing { id, kind, status }), if has_reason { "Because." } else { " " })
      decisions.decide(user, edit db, edit tx, seen, decision, note)
    }
    :turn_down_all(artist_id, has_reason) => {
      theirs = model.backlog(artist_id)
      seen =
        Seen.of(Backlog { artist_id, count: theirs.size, newest_id: theirs.last()?.id else "" })
      decisions.turn_down_all(
        user,
        edit db,
        edit tx,
        battle,
        seen,
        if has_reason { "Because." } else { " " },
      )
    }
    :reserve(at) => return reservations.reserve(user, edit db, edit tx, model.characters[at].id)
    :end(at) => reservations.end(user, edit db, edit tx, model.reservations[at].id)
    :close => hosting.close_now(user, edit db, now, battle)
    :close_at(closes_at) => {
      setup = battles.one(user, db, now, battle).setup
      _ = hosting.update(user, edit db, now, battle, calls.Edit.of(setup, Setup {
        ..setup,
        closes_at,
      }))
    }
    :announce => {
      totals = Totals { red: model.total(:red), blue: model.total(:blue) }
      hosting.announce(user, edit db, now, battle, Seen.of(totals))
    }
  }

  ""
}

fn compare(db: State, now: Moment, model: Model, who: Str) {
  user = fake_user(who)
  summary = battles.one(user, db, now, model.id)
  expect (summary.red.points, summary.blue.points) == (model.total(:red), model.total(:blue))
  expect gallery.in_battle(user, db, model.id).map(it => (it.id, it.kind, it.status, it.points))
    == model.shown_to(who).reversed().map(it => (it.id, it.kind, it.status, model.points_for(it)))
  for it in model.shown_to(who) {
    Showing { old_sheet, same_link, sees_all, .. } = gallery.one(user, db, model.id, it.id)
    expect old_sheet == model.old_sheet(who, it) and sees_all == (who == model.host)
    expect (same_link.pieces.map(piece => piece.id), Int(same_link.more), same_link.forerunner?.id)
      == model.same_link(who, it)
  }

  backlogs = desks.host_desk(fake_user(model.host), db, model.id).artists.map(it => it.backlog)
  expect backlogs.map(it => (it.artist_id, Int(it.count))).sorted()
    == people.map(id => (Text(id), model.backlog(id).size)).filter(((_, count)) => count > 0)

  (board, players) = (scoreboard.of_battle(user, db, model.id), model.teams.keys().sorted())
  expect board.ranking.sorted_by(it => it.id).map(it => (it.id, it.team, it.tally.points))
    == players.map(id => (id, model.teams[id], model.points_of(id)))
  expect board.waiting.map(it => it.owner.id).sorted() == players.filter(id => model.is_waiting(id))
}

fn compare_reservations(db: State, now: Moment, model: Model, who: Str) {
  holds = reservations.standing(fake_user(who), db, now, model.id)
  expect holds.map(it => (it.id, it.character_id, it.artist_id, it.ends_at, it.is_yours))
    == model.standing().sorted_by(it => (it.ends_at, it.owner[..])).map(it => {
      (it.id, model.characters[it.character].id, it.artist, it.ends_at, it.artist == who)
    })
}

// ## Random games

const people: [Str] = ["ann", "bo", "cy", "hana", "ivo"]

fn pick<T: Copy>(edit rng: random.Rng, choices: [T]) -> T { choices[rng.below(choices.size)] }

// Each differs from the first in one part.
fn random_sheet(edit rng: random.Rng) -> Sheet {
  moss = sheet_for("Moss")
  pick(edit rng, [
    moss,
    Sheet { ..moss, name: "Mud" },
    Sheet { ..moss, hook: "A dragon" },
    Sheet { ..moss, looks: "Red." },
    Sheet { ..moss, personality: "Shy." },
    Sheet { ..moss, please_avoid: "Fire." },
    Sheet { ..moss, palette: [] },
  ])
}

fn random_move(edit rng: random.Rng, model: Model) -> Move {
  (character_count, drawing_count) = (model.characters.size, model.drawings.size)
  match rng.below(64) {
    0 => :close
    1..=3 => :close_at(model.now + pick(edit rng, [12h, 24h, 36h, 84h, 240h, 720h]))
    4 if drawing_count > 5 => :announce
    5..=6 => :leave
    7..=10 => :invent
    11..=12 if character_count > 0 => :remove(rng.below(character_count))
    13..=21 if character_count > 0 =>
      :draw(rng.below(character_count), pick(edit rng, Kind.all), rng.below(2))
    22..=36 if drawing_count > 0 =>
      :decide(rng.below(drawing_count), pick(edit rng, Decision.all), rng.below(4) > 0)
    37..=42 if character_count > 0 => :rewrite(rng.below(character_count), random_sheet(edit rng))
    43..=44 => :turn_down_all(pick(edit rng, people), rng.below(4) > 0)
    45..=57 if character_count > 0 => :reserve(rng.below(character_count))
    58..=60 if not model.reservations.is_empty() =>
      :end(max(0, model.reservations.size - 1 - rng.below(3)))
    else => :join(pick(edit rng, Team.all))
  }
}

fn play_move(edit db: State, edit tx: Tx, edit model: Model, who: Str, move: Move) {
  saved_state.act_as(edit tx, who)
  new_id = send(edit db, edit tx, model, who, move) catch _ {
    expect not model.allows(who, move)
    return
  }

  expect model.allows(who, move)
  model.apply(who, move, new_id)
  compare_reservations(db, tx.now, model, who)
}

// Each battle's host may play in the other.
test "two battles allow, refuse and score just as the model does" (seed: Int) {
  set_time_limit(2m)
  var rng = random.new(seed), db = State {}, tx = saved_state.fake_tx("", closing_time() - 240h)
  spring = Model { id: "spring", host: "hana", now: tx.now, closes_at: closing_time() }
  var models = [spring, Model { ..spring, id: "spring-2", host: "ivo" }]
  for model in models {
    db.battles.put(model.id, Battle { host_id: model.host, setup: spring_swap() })
  }

  for turn in 0..1_400 {
    // Time goes in round steps, so that it often falls just on a limit. No job runs here, so the
    // rows of reservations that have run out are left lying.
    if turn % 40 == 39 {
      tx = saved_state.fake_tx("", tx.now + 12h)
      for edit it in models { it.now = tx.now }
    }

    edit model = models[rng.below(2)]
    (who, move) = (pick(edit rng, people), random_move(edit rng, model))
    play_move(edit db, edit tx, edit model, who, move)
    if turn % 20 == 0 { compare(db, tx.now, model, pick(edit rng, people)) }
  }

  // Random moves seldom settle every drawing, so the host does that, and announces the result.
  for edit model in models {
    host = copy model.host
    for at in 0..model.drawings.size {
      play_move(edit db, edit tx, edit model, host, :decide(at, :acknowledge, false))
    }

    for move in [Move.close, :announce] { play_move(edit db, edit tx, edit model, host, move) }
    expect model.is_decided
    for who in people {
      for _ in 0..10 {
        move = random_move(edit rng, model)
        play_move(edit db, edit tx, edit model, who, move)
      }

      compare(db, tx.now, model, who)
    }
  }
}

// Returns who makes it too.
fn reserving_move(edit rng: random.Rng, model: Model) -> (Text, Move) {
  who = pick(edit rng, people)
  in_play = List
    .filled_by(model.characters.size, at => Int(at))
    .filter(at => model.characters[at].is_in_play)
  if model.closes_at < model.now + 24h { return ("hana", :close_at(model.now + 240h)) }
  if who != "hana" and model.in_play(who) == 0 and rng.below(2) == 0 { return (who, :invent) }
  if in_play.is_empty() { return (who, :invent) }

  (at, count) = (pick(edit rng, in_play), model.reservations.size)
  owner = pick(edit rng, people.filter(it => it == model.characters[at].owner or it == "hana"))
  match rng.below(40) {
    0 => ("hana", :close)
    1..=2 => ("hana", :close_at(model.now + pick(edit rng, [24h, 36h, 84h, 240h])))
    3 => (who, :invent)
    4..=6 => (owner, :remove(at))
    7..=9 => (owner, :rewrite(at, random_sheet(edit rng)))
    10..=14 => (who, :draw(at, :sketch, rng.below(9)))
    15..=18 if count > 0 => (who, :end(max(0, count - 1 - rng.below(3))))
    else => (who, :reserve(at))
  }
}

// The games above make few reservations, so in these everyone has joined and keeps reserving.
test "a battle with many reservations goes just as the model does" (seed: Int) {
  set_time_limit(2m)
  var rng = random.new(seed), db = State {}, tx = saved_state.fake_tx("", closing_time() - 240h)
  var model = Model { id: "spring", host: "hana", now: tx.now, closes_at: closing_time() }
  db.battles.put(model.id, Battle { host_id: model.host, setup: spring_swap() })
  for (who, team) in [("ann", Team.red), ("bo", :blue), ("cy", :blue), ("ivo", :red)] {
    for move in [Move.join(team), :invent] { play_move(edit db, edit tx, edit model, who, move) }
  }

  for turn in 0..1_000 {
    if turn % 10 == 9 {
      tx = saved_state.fake_tx("", tx.now + 12h)
      model.now = tx.now
    }

    (who, move) = reserving_move(edit rng, model)
    play_move(edit db, edit tx, edit model, who, move)
  }

  compare(db, tx.now, model, "ann")
  expect model.reservations.size >= 20
}
