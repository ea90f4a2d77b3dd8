test "messages average about 200 bytes, and about a fifth are log lines" {
  var traffic = Traffic.new(1)
  messages = traffic.messages(1000)
  expect 190_000 <= messages.sum(message => message.size) <= 210_000
  expect 150 <= messages.count(message => not message.starts_with("\{")) <= 250
}
