// Times a log ingester's traffic: batches from the pods of 200 services, with about 300,000 streams
// in all. Halfway through, five services gain a runaway label, and two others run out of streams.
//
// The answers go to standard output, so that two builds can be compared. The times go to the log,
// and leave out the work of making up each batch. An argument sets the number of entries.

import labelsets { Label, Registry, ServiceId, StreamId }
import random { Rng }

const service_count = 200
const streams_per_pod = 40
const levels: List<Text> = ["info", "debug", "warn", "error"]
const statuses: List<Text> = ["200", "201", "204", "302", "400", "404", "500", "503"]
const methods: List<Text> = ["GET", "POST", "PUT", "DELETE"]
const teams: List<Text> = ["db", "shop", "search", "payments", "notifications", "recommendations"]

data Pair { name: Text, value: Text }

type Trouble = healthy | runaway_label | too_many_streams

data App { id: ServiceId, trouble: Trouble, streams: List<List<Pair>> }

// A pod has one stream for each of its app's, with its own labels in front.
data Pod { app: Size, labels: List<Pair>, shuffles: Bool }

// The entries' names and values end to end, and where each of those and each entry ends.
type Batch { text: Text = "", text_ends: List<Size> = [], entry_ends: List<Size> = [] }

fn main() {
  entry_count = Env.args().first()?.to_int() else 50_000_000
  var rng = random.new(1), registry = Registry.new(Random.bytes(8).load_le64(0))
  var apps = List<App>(), pods = List<Pod>()
  for number in 0..service_count {
    id = registry.add_service("service-{number}")
    label_count = 5 + rng.below(8)
    apps.push(App { id, trouble: trouble_of(number), streams: app_streams(edit rng, label_count) })
    wanted = if number % 3 == 0 { 1000 + rng.below(5000) } else { 200 + rng.below(600) }
    for _ in 0..wanted / streams_per_pod { pods.push(new_pod(edit rng, number, label_count)) }
  }

  var batch = Batch {}, sent = 0, digest: u64 = 0, recording = 0s
  while sent < entry_count {
    pod = pods[rng.below(pods.size)]
    app = apps[pod.app]
    size = min(1 + rng.below(200), entry_count - sent)
    trouble: Trouble = if sent < entry_count / 2 { :healthy } else { app.trouble }
    batch.fill(edit rng, pod, app, trouble, size)
    labels = batch.labels()

    start = Clock.monotonic()
    var from = 0
    for to in batch.entry_ends {
      digest = mix(digest, Int(registry.record(app.id, labels[from..to])))
      from = to
    }

    alerts = registry.take_alerts()
    recording += Clock.monotonic() - start
    for alert in alerts { Console.print("{alert}") }
    sent += size
  }

  start = Clock.monotonic()
  digest = read_streams(registry, digest)
  reading = Clock.monotonic() - start
  Console.print("{registry.stream_count()} streams, digest {digest.hex(16)}")
  each_entry = F64(recording.micros()) * 1000.0 / F64(max(entry_count, 1))
  Log.line("recording: {recording.ms()} ms, or {each_entry.to_fixed(1)} ns an entry")
  Log.line("reading: {reading.ms()} ms")
}

fn trouble_of(app: Int) -> Trouble {
  match app {
    10 | 31 | 50 | 70 | 90 => :runaway_label
    120 | 150 => :too_many_streams
    else => :healthy
  }
}

// How many of an entry's labels say what happened. The rest say where.
fn varying_count(label_count: Int) -> Int { 2 + Int(label_count >= 7) + Int(label_count >= 10) }

fn app_streams(edit rng: Rng, label_count: Int) -> List<List<Pair>> {
  routes = List.filled_by(20, _ => "/api/v1/{any_of(edit rng, teams)}/{word(edit rng, 2, 30)}")
  var streams = List<List<Pair>>()
  while streams.size < streams_per_pod {
    all = [
      Pair { name: "level", value: any_of(edit rng, levels) },
      Pair { name: "route", value: any_of(edit rng, routes) },
      Pair { name: "status", value: any_of(edit rng, statuses) },
      Pair { name: "http_method", value: any_of(edit rng, methods) },
    ]

    // A few streams lack a label that the others have.
    is_short = label_count > 5 and rng.below(10) == 0
    streams.push_unique(copy all[..varying_count(label_count) - Int(is_short)])
  }

  streams
}

fn new_pod(edit rng: Rng, app: Size, label_count: Int) -> Pod {
  team = teams[app % teams.size]
  name = "{team}-{app}-{word(edit rng, 10, 10)}-{word(edit rng, 5, 5)}"
  all = [
    Pair { name: "pod", value: name },
    Pair { name: "cluster", value: "production-{rng.below(3)}" },
    Pair { name: "namespace", value: team },
    Pair { name: "node", value: "ip-10-0-{rng.below(4)}-{rng.below(250)}.eu-west-1.internal" },
    Pair { name: "container", value: "{team}-server" },
    Pair { name: "app_kubernetes_io_version", value: "1.{app}.{rng.below(2)}" },
    Pair { name: "zone", value: "eu-west-1{Char(u8('a' + rng.below(3)))}" },
    Pair { name: "filename", value: "/var/log/pods/{name}/0.log" },
  ]

  labels = copy all[..label_count - varying_count(label_count)]
  Pod { app, labels, shuffles: rng.below(5) == 0 }
}

fn any_of(edit rng: Rng, texts: [Text]) -> Text { texts[rng.below(texts.size)] }

fn word(edit rng: Rng, shortest: Int, longest: Int) -> Text {
  var text = ""
  for _ in 0..shortest + rng.below(longest - shortest + 1) {
    text.push_char(Char(u8('a' + rng.below(26))))
  }

  text
}

fn Batch.fill(edit self, edit rng: Rng, pod: Pod, app: App, trouble: Trouble, size: Int) {
  @text.clear()
  @text_ends.clear()
  @entry_ends.clear()
  var entry = List<Label>()
  extras = List.filled_by(size, _ => extra_label(edit rng, trouble))
  for extra in extras {
    // A tenth of the streams get nine tenths of the entries.
    stream = rng.below(if rng.below(10) == 0 { streams_per_pod } else { streams_per_pod / 10 })
    entry.clear()
    for pair in pod.labels { entry.push(Label { name: pair.name, value: pair.value }) }
    for pair in app.streams[stream] { entry.push(Label { name: pair.name, value: pair.value }) }
    if extra is some(pair) { entry.push(Label { name: pair.name, value: pair.value }) }
    if pod.shuffles { rng.shuffle(edit entry) }
    for label in entry {
      @text.add(label.name)
      @text_ends.push(@text.size)
      @text.add(label.value)
      @text_ends.push(@text.size)
    }

    @entry_ends.push(@text_ends.size / 2)
  }
}

fn extra_label(edit rng: Rng, trouble: Trouble) -> Pair? {
  match trouble {
    :healthy => none
    :runaway_label => Pair { name: "request_id", value: word(edit rng, 36, 36) }
    :too_many_streams => Pair { name: "tenant", value: "t{rng.below(500)}" }
  }
}

// All of the batch's labels, which borrow its text.
fn Batch.labels(self) -> List<Label> {
  List.filled_by(@text_ends.size / 2, n => {
    start = if n == 0 { 0 } else { @text_ends[2 * n - 1] }
    middle = @text_ends[2 * n]
    Label { name: @text[start..middle], value: @text[middle..@text_ends[2 * n + 1]] }
  })
}

fn read_streams(registry: Registry, start: u64) -> u64 {
  var digest = start
  for number in 0..registry.stream_count() {
    digest = mix(digest, registry.entry_count(StreamId(number)))
    for label in registry.labels_of(StreamId(number)) {
      digest = mix_text(digest, label.name)
      digest = mix_text(digest, label.value else "(folded)")
    }
  }

  digest
}

fn mix_text(digest: u64, text: Str) -> u64 {
  mix(mix(digest, text.size), text.get(text.size - 1) else 0)
}

fn mix(digest: u64, number: Int) -> u64 { (digest ^ u64(number)).rotate_left(23) *% 0x9e37_79b9 }
