// Runs replays in the background, a batch at a time, with clubs taking turns.
//
// The store says which replays are unfinished, and each of those gets a task that asks the queue
// for one turn after another. A restart finds the unfinished replays just as it finds new ones.
import backoff
import cores
import error
import queue
import runtime
import sha256
import system
import tasks
import server/http
import server/rules
import server/slots
import server/store
import server/work_queue
import ./access
import ./state { Key, State, database }
import ./turns

// A turn rereads the results that are within its dupe windows, which can take a second or more. A
// club that found every worker busy would wait that long before each turn of its own. So clubs
// share only a few workers, and there's one more for each club.
const shared_workers = slots.Limit { name: "shared workers", max_per_key: 12 }
const max_busy_clubs = 100
const workers = shared_workers.max_per_key + max_busy_clubs
const max_turns_per_club = 4

// A job is a replay's key, and its result says whether there was a batch to do.
pub locked port Turns = work_queue.Queue<Key, Bool>

// A replay has one turn waiting at most. If the queue is ever full, it asks again later.
pub fn new_queue() -> work_queue.Queue<Key, Bool> { work_queue.new(100_000) }

pub fn add_tasks(edit router: http.Router<Text>) {
  router.background(() => tasks.each_index(workers, _ => work_queue.worker(Turns, take_turn)))
  router.background(start_replays)
}

fn start_replays() {
  queue.Queue<Key>.new(64).feed_workers(
    max_tasks: tasks.unlimited,
    start => {
      var last_id = ""
      while next_replay(last_id) is some(key) and start(key) { last_id = key.1 }
    },
    key => run_to_end(key),
  ) catch queue.Unfinished(_) {
    if not tasks.is_canceled() { fail error.other("a replay's task was cut short") }
  }
}

// Waits for an unfinished replay that's newer than `last_id`. Returns none at shutdown.
fn next_replay(last_id: Str) -> Key? {
  while tasks.may_wait() {
    if first_unfinished(database.state(), last_id) is some(key) { return key }
    news = database.watch(state => first_unfinished(state, last_id) is not none)
    _ = news.key.wait_until(forever, () => news.is_due())
  }

  none
}

fn first_unfinished(state: State, last_id: Str) -> Key? {
  state.replays.all_by(it => it.unfinished).after(last_id).limit(1).keys().first()
}

// A turn that fails, as when the disk is full, is tried again for as long as the replay exists.
fn run_to_end(key: Key) {
  (club, id) = key
  runtime.set_tenant(tenant_number(club))
  var retries = backoff.Backoff.new(system.no_limit, first_delay: 1s, max_delay: 1m)
  loop {
    has_played = ask_for_turn(key) catch e {
      if tasks.is_canceled() { return }
      Log.line("a turn of replay {id} failed, and will be tried again: {e}")
      if retries.wait() { continue } else { return }
    }

    if not has_played { return }
    retries.reset()
  }
}

fn ask_for_turn(key: Key) -> Bool {
  (club, _) = key
  in_slot("turns of {club}", max_turns_per_club, () => {
    slots.try_run(shared_workers, "", () => work_queue.call(Turns, key))
      else in_slot("worker of {club}", 1, () => work_queue.call(Turns, key))
  })
}

fn in_slot(name: Str, max_slots: Int, turn: fn() -> Bool fails error.Error) -> Bool {
  slots.run_when_free(name, () => max_slots, forever, turn)
    else fail error.new(503, "the turn was canceled")
}

// The queue tells tenants apart by a number, and takes 0 for none.
fn tenant_number(club: Str) -> Int {
  Int((sha256.sha256(club).be64(0) else panic("a hash has 32 bytes")) >> 2) + 1
}

fn take_turn(key: Key) -> Bool {
  (club, id) = key
  turn = store.read_state(database.state(), state => turns.next(state, access.runner_for(club), id))
    else return false
  played = cores.compute(() => turn.play()) else fail error.new(503, "the turn was canceled")
  database.change(rules.no_caller(), (state, _) => {
    turns.save(edit state, access.runner_for(club), played)
  })

  true
}
