// A client for the scenes, which run the real main on a simulated network, disk and clock.
import crc
import tasks
import server/scenarios { read_file, write_bytes }

// Sends bytes on the named connection. Returns the reply, which is empty if there wasn't one.
pub fn exchange(connection: Str, bytes: [u8]) -> Text {
  write_bytes(connection, bytes, 10s).bytes().utf8_lossy().trim_end()
}

pub fn ask(connection: Str, line: Str) -> Text { exchange(connection, "{line}\n") }

pub fn checksum(bytes: [u8]) -> Text { crc.crc32(0, bytes).hex(8) }

pub fn chunk(file: [u8], from: Int, to: Int) -> List<u8> {
  bytes = file[from..to]
  concat(["CHUNK {from} {bytes.size} {checksum(bytes)}\n", bytes])
}

pub fn end(file: [u8]) -> Text { "END {file.size} {checksum(file)}" }

// The reply to SEND for a file that has been received up to `offset`.
pub fn resumes_at(file: [u8], offset: Int) -> Text { "OK {offset} {checksum(file[..offset])}" }

// A file with a record for each letter. Those of file 1 have 11 bytes, and those of file 2 have 13.
pub fn reads(names: Str, number: Int) -> Text {
  names.char_list()
    .map(name => "@{name}/{number}\n{"A".repeat(number)}\n+\n{"I".repeat(number)}\n")
    .join("")
}

// A file with a record for each header. The record of "@ash/1" has 19 bytes.
pub fn records(headers: [Str]) -> Text {
  headers.map(header => "{header}\nACGT\n+\nFFFF\n").join("")
}

// Sends what the server lacks of a file, without waiting between chunks. Returns the last reply.
pub fn send_file(connection: Str, run: Str, number: Int, file: [u8], chunk_size: Int) -> Text {
  greeting = ask(connection, "SEND {run} {number}")
  ["OK", offset_text, _] = greeting.words().list()[..] else return greeting
  offset = offset_text.to_int() else panic("the offset isn't a number")
  expect greeting == resumes_at(file, offset)

  var requests = List<u8>()
  for from in offset..file.size by chunk_size {
    requests.append(chunk(file, from, min(from + chunk_size, file.size)))
  }

  requests.extend("{end(file)}\n")
  reply = scenarios.write_bytes_until(connection, requests, 90s, so_far => {
    so_far.bytes().ends_with("OK\n") or so_far.is_closed()
  })

  reply.bytes().utf8_lossy().lines().last() else ""
}

// Sends both files at once, on new connections whose names start with `label`.
pub fn upload(label: Str, run: Str, files: [Text], chunk_size: Int = 20) -> List<Text> {
  upload_bytes(label, run, files.map(file => copy file.bytes), chunk_size)
}

pub fn upload_bytes(label: Str, run: Str, files: [List<u8>], chunk_size: Int = 20) -> List<Text> {
  tasks.map_index(2, i => {
    reply = send_file("{label}-{i + 1}", run, i + 1, files[i], chunk_size)
    scenarios.close("{label}-{i + 1}")
    reply
  })
}

pub fn published(run: Str, stem: Str, number: Int) -> Text? {
  read_file("out/shards/{run}/{stem}_R{number}.fastq")
}

// Expects the run's files to hold exactly the records that `reads` makes for these names.
pub fn expect_published(run: Str, shards: [Str], unpaired: [Str]) {
  for number in 1..=2 {
    for i, names in shards {
      expect published(run, "shard-{(i + 1).zero_pad(3)}", number) == reads(names, number)
    }

    expect published(run, "unpaired", number) == reads(unpaired[number - 1], number)
  }
}
