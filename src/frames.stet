// The frames in a club's log, and how they're read from CSV.
import csv
import error
import json { Json }
import time
import ./aliases { Leg }
import ./network

pub const max_frames = 250_000
pub const max_content_bytes = 2_000
const max_columns = 64

// What makes two frames the same to a relay. The path is no part of it.
pub data Message { source: Text, content: Text }

pub data Frame {
  number: Int,  // Its position in the upload, from 1.
  at: Moment,
  message: Message,
  path: List<Leg>,

  // The relays that heard the source itself, in capitals and with one space between them. A list
  // would take many times the upload's size in memory.
  heard_by: Text,
}

// How a frame is shown, at the start of each item in a list of frames.
pub data FrameView { number: Int, time: Moment, source: Text, path: Text, content: Text }
pub FrameView is Json { number as "frame" }

pub fn Frame.view(self) -> FrameView {
  FrameView {
    number: @number,
    time: @at,
    source: @message.source,
    path: aliases.path_text(@path),
    content: @message.content,
  }
}

// A log's frames in order of time, with ties as they were uploaded.
pub type Timeline { pub readonly frames: List<Frame> }
  claim is_in_order(@frames)

pub spec fn is_in_order(frames: [Frame]) -> Bool {
  every j in 0..frames.size {
    every i in 0..j { frames[i].at <= frames[j].at }
  }
}

pub fn Timeline.new(take frames: List<Frame>) -> Timeline {
  claim is_permutation(result.frames, old frames)

  frames.sort_by(frame => frame.at)
  Timeline { frames }
}

const columns: List<Text> = ["time", "source", "path", "heard_by", "content"]

// A log with any bad row is refused whole, with a 400 that gives the line.
pub fn parse_log(bytes: [u8]) -> Timeline {
  text = bytes.utf8() else fail error.bad_request("the log isn't UTF-8 text")
  frames = read_rows(text) catch csv.ParseError(problem) { fail problem.error() }
  if frames.is_empty() { fail error.bad_request("the log has no frames") }
  Timeline(frames)
}

fn read_rows(text: Str) -> List<Frame> {
  var rows = csv.named_reader(text, ',', max_columns), frames = List<Frame>()
  rows.rename_columns(name => name.trim().lower_ascii())
  if not columns.all(name => rows.names.has(name)) {
    fail error.bad_request("the header must have time, source, path, heard_by and content")
  }

  while rows.next() {
    if frames.size == max_frames {
      fail error.new(413, "a log can have at most {max_frames} frames")
    }

    frames.push(read_frame(rows, number: frames.size + 1))
  }

  frames
}

fn read_frame(row: csv.Reader, number: Int) -> Frame {
  at = time.parse(cell(row, "time").trim())
    else fail invalid(row, "time must be like 2027-01-07T09:30:00Z")

  source = cell(row, "source").trim()
  if not network.is_call_sign(source) {
    fail invalid(row, "source must be 1 to 16 letters, digits, - or /")
  }

  path = aliases.parse_path(cell(row, "path")) else fail invalid(
    row,
    "path must be up to {aliases.max_legs} aliases like WIDE-2, with counts of 0 to 255",
  )

  heard_by = cell(row, "heard_by")
  if not 1 <= heard_by.words().count() <= network.max_relays
      or not heard_by.words().all(name => network.is_call_sign(name)) {
    fail invalid(row, "heard_by must name 1 to {network.max_relays} relays, with spaces between")
  }

  content = cell(row, "content")
  if content.size > max_content_bytes {
    fail invalid(row, "content must be at most {max_content_bytes} bytes")
  }

  message = Message { source: source.upper_ascii(), content }
  Frame { number, at, message, path, heard_by: heard_by.words().list().join(" ").upper_ascii() }
}

fn cell(row: csv.Reader, column: Str) -> Str {
  from row

  row.get(column) else panic("the header has every column")
}

fn invalid(row: csv.Reader, reason: error.Sentence) -> error.Error {
  error.bad_request("line {row.line}: {reason}")
}
