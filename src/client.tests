// A client for the scenes, and ways to look at what they publish. scenes.tests starts the server.
import crc
import tasks
import server/scenarios { read_file, write_bytes }
import ./samples { reads, tree_shards }

// Sends bytes on the named connection. Returns the reply, which is empty if there wasn't one.
pub fn exchange(connection: Str, bytes: [u8]) -> Text {
  write_bytes(connection, bytes, 10s).bytes().utf8_lossy().trim_end()
}

pub fn ask(connection: Str, line: Str) -> Text { exchange(connection, "{line}\n") }

// Asks on a new connection.
pub fn ask_once(line: Str) -> Text {
  reply = ask(line, line)
  scenarios.close(line)
  reply
}

pub fn checksum(bytes: [u8]) -> Text { crc.crc32(0, bytes).hex(8) }

pub fn chunk(file: [u8], from: Int, to: Int) -> List<u8> {
  bytes = file[from..to]
  concat(["CHUNK {from} {bytes.size} {checksum(bytes)}\n", bytes])
}

pub fn end(file: [u8]) -> Text { "END {file.size} {checksum(file)}" }

// The reply to SEND for a file that has been received up to `offset`.
pub fn resumes_at(file: [u8], offset: Int) -> Text { "OK {offset} {checksum(file[..offset])}" }

// Returns the offset in a reply to SEND, or none if that's a refusal.
fn offset_in(greeting: Str) -> Int? {
  ["OK", offset, _] = greeting.words().list()[..] else return none
  offset.to_int() else panic("the offset isn't a number")
}

// Sends SEND. Returns where the file resumes, or none if the checksum is that of another file.
pub fn try_resume(connection: Str, run: Str, number: Int, file: [u8]) -> Int? {
  greeting = ask(connection, "SEND {run} {number}")
  offset = offset_in(greeting) else panic("SEND got {greeting}")
  if offset <= file.size and greeting == resumes_at(file, offset) { offset } else { none }
}

pub fn resume(connection: Str, run: Str, number: Int, file: [u8]) -> Int {
  try_resume(connection, run, number, file) else panic("the run began with another file")
}

// Returns where STATUS says that an unfinished run's two files resume.
pub fn resume_offsets(run: Str) -> List<Int> {
  status = ask_once("STATUS {run}")
  expect status.starts_with("OK unfinished ")
  status.words().filter_map(word => word.to_int())
}

// ## Sending part of a file
//
// These leave a connection open that's named after the file's number.

// The server mustn't have any of the file yet.
pub fn send_start(run: Str, number: Int, file: [u8], size: Int) {
  expect resume("{number}", run, number, file) == 0
  expect exchange("{number}", chunk(file, 0, size)) == "OK {size}"
}

// Sends what the server lacks of the file's first `size` bytes.
pub fn send_up_to(run: Str, number: Int, file: [u8], size: Int) {
  offset = resume("{number}", run, number, file)
  if offset < size {
    expect exchange("{number}", chunk(file, offset, size)) == "OK {size}"
  }
}

pub fn send_without_ends(run: Str, files: [List<u8>]) {
  for i, file in files { send_start(run, i + 1, file, file.size) }
}

// This doesn't wait for the replies.
pub fn send_ends(files: [List<u8>], pause: Duration = 10ms) {
  for i, file in files { _ = write_bytes("{i + 1}", "{end(file)}\n", pause) }
}

// ## Sending whole files

// Sends what the server lacks of a file, without waiting between chunks. Returns the last reply.
pub fn send_file(connection: Str, run: Str, number: Int, file: [u8], chunk_size: Int) -> Text {
  greeting = ask(connection, "SEND {run} {number}")
  offset = offset_in(greeting) else return greeting
  expect greeting == resumes_at(file, offset)

  var requests = List<u8>()
  for from in offset..file.size by chunk_size {
    requests.append(chunk(file, from, min(from + chunk_size, file.size)))
  }

  requests.extend("{end(file)}\n")
  reply = scenarios.write_bytes_until(connection, requests, 90s, so_far => {
    so_far.bytes().ends_with("OK\n") or so_far.is_closed()
  })

  reply.bytes().utf8_lossy().lines().last() else ""
}

// Sends both files at once, on new connections whose names start with `label`.
pub fn upload(label: Str, run: Str, files: [Text], chunk_size: Int = 20) -> List<Text> {
  upload_bytes(label, run, files.map(file => copy file.bytes), chunk_size)
}

pub fn upload_bytes(label: Str, run: Str, files: [List<u8>], chunk_size: Int = 20) -> List<Text> {
  tasks.map_index(2, i => {
    reply = send_file("{label}-{i + 1}", run, i + 1, files[i], chunk_size)
    scenarios.close("{label}-{i + 1}")
    reply
  })
}

// ## What was published

pub fn published(run: Str, stem: Str, number: Int) -> Text? {
  read_file("out/shards/{run}/{stem}_R{number}.fastq")
}

// Expects the run's files to hold exactly the records that `reads` makes for these names.
pub fn expect_published(run: Str, shards: [Str], unpaired: [Str]) {
  for number in 1..=2 {
    for i, names in shards {
      expect published(run, "shard-{(i + 1).zero_pad(3)}", number) == reads(names, number)
    }

    expect published(run, "unpaired", number) == reads(unpaired[number - 1], number)
  }
}

// Expects what a run with two shards publishes for `samples.trees`.
pub fn expect_trees(run: Str) {
  for (name, text) in tree_shards() { expect read_file("out/shards/{run}/{name}") == text }
}
