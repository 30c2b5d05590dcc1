import ./memory { max_queue_size }
import ./people { Caller }
import ./samples { sample_state }

test "any listing is made in pieces of about 64 KB, which have each line once and in order" {
  var relay = sample_state()
  texts = List.filled_by(40, n => "status {n} ".pad_end(4_096, 'x'))
  ann = Caller { name: "ann", roles: [:engineer] }
  for text in texts { _ = relay.submit(ann, text, max_queue_size, Moment.epoch()) }

  // The log begins with the policy, and with the first command's arrival and verdict.
  (listing, expected) = each(
    (Listing.sessions(texts), copy texts),
    (record_page(relay, 1), copy texts),
    (Listing.events(4, 39, true), copy texts[1..]),
  )
  var received = List<Text>()
  while received.size < listing.size() {
    piece = listing.piece(relay, received.size, heading: "")
    expect piece.line_count == piece.text.count("\n") and piece.text.size < 70 << 10
    received += piece.text.lines().map(line => Text(line.last_bytes(4_096)))
  }

  expect received == expected
}
