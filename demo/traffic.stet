// Makes up a service's traffic, as messages of about 200 bytes. Most are JSON events of sixty
// kinds, of which a few are common and most are rare. The rest are lines of a web access log.

import random

const kind_count = 60

const words: List<Text> = """
  account address agent alert amount archive balance basket batch billing branch browser budget
  campaign carrier catalog channel checkout client cluster comment contract country coupon customer
  delivery device discount document domain export feature folder gateway group image import invoice
  language ledger license locale member message method network notice order owner package partner
  payment payout policy product profile project provider queue quota reason receipt refund region
  release report request review schedule search sensor service session shipment source status
  storage supplier team tenant ticket token transfer upload vendor version warehouse webhook worker
  """.words()
  .map(word => copy word)

const verbs: List<Text> = ["created", "updated", "deleted", "failed", "approved", "expired", "sent"]
const methods: List<Text> = ["GET", "GET", "GET", "GET", "POST", "POST", "PUT", "DELETE"]
const statuses: List<Int> = [200, 200, 200, 200, 200, 201, 204, 301, 304, 403, 404, 500]

const agents: List<Text> = [
  "Mozilla/5.0 (Windows NT 10.0; Win64; x64) AppleWebKit/537.36 (KHTML, like Gecko) Chrome/",
  "Mozilla/5.0 (Macintosh; Intel Mac OS X 10_15_7) AppleWebKit/605.1.15 Safari/",
  "Mozilla/5.0 (X11; Linux x86_64; rv:133.0) Gecko/20100101 Firefox/",
  "Mozilla/5.0 (iPhone; CPU iPhone OS 18_1 like Mac OS X) Mobile/15E148 Version/",
  "curl/",
]

type Value = id | number | word | phrase | flag

data Field { name: Text, value: Value }
data Kind { name: Text, fields: List<Field> }

pub type Traffic { kinds: List<Kind>, weights: List<F64>, rng: random.Rng }

// Every seed gives the same kinds of event, and other messages.
pub fn Traffic.new(seed: Int) -> Traffic {
  var rng = random.new(0)
  Traffic {
    kinds: List.filled_by(kind_count, _ => any_kind(edit rng)),
    weights: List.filled_by(kind_count, rank => 1.0 / F64(rank + 1)),
    rng: random.new(seed),
  }
}

pub fn Traffic.messages(edit self, count: Size) -> List<Text> {
  List.filled_by(count, _ => {
    if @rng.below(5) == 0 { return log_line(edit @rng) }
    event(@kinds[@rng.weighted(@weights) else panic("no kind has any weight")], edit @rng)
  })
}

fn any_kind(edit rng: random.Rng) -> Kind {
  name = "{pick(words, edit rng)}.{pick(verbs, edit rng)}"
  fields = List.filled_by(rng.between(3, 6), _ => {
    value = Value.all[rng.below(Value.all.size)]
    suffix = if value is :id { "id" } else { pick(words, edit rng) }
    Field { name: "{pick(words, edit rng)}_{suffix}", value }
  })

  Kind { name, fields }
}

fn event(kind: Kind, edit rng: random.Rng) -> Text {
  var text = "\{\"type\":\"{kind.name}\",\"id\":\"{rng.next().hex(16)}\",\"time\":\"2027-01-"
  text.add("{rng.between(1, 28).zero_pad(2)}T{any_time(edit rng)}.{rng.below(1000).zero_pad(3)}Z\"")
  for field in kind.fields {
    text.add(",\"{field.name}\":")
    match field.value {
      :id => text.add("\"{(rng.next() >> 16).hex(12)}\"")
      :number => text.add_int(rng.below(Int(10).pow(rng.between(1, 6))))
      :word => text.add("\"{pick(words, edit rng)}\"")
      :phrase =>
        text.add("\"{pick(words, edit rng)} {pick(words, edit rng)} {pick(verbs, edit rng)}\"")
      :flag => text.add("{rng.chance(0.5)}")
    }
  }

  text.add("}")
  text
}

fn log_line(edit rng: random.Rng) -> Text {
  var text = "{rng.between(1, 223)}.{rng.below(256)}.{rng.below(256)}.{rng.below(256)} - - "
  text.add("[{rng.between(1, 28).zero_pad(2)}/Jan/2027:{any_time(edit rng)} +0000] ")
  text.add("\"{pick(methods, edit rng)} /api/v2/{pick(words, edit rng)}/{rng.below(1_000_000)} ")
  text.add("HTTP/1.1\" {statuses[rng.below(statuses.size)]} {rng.below(50_000)} ")
  text.add("\"https://shop.example/{pick(words, edit rng)}\" ")
  text.add("\"{pick(agents, edit rng)}{rng.between(100, 131)}.0\"")
  text
}

fn any_time(edit rng: random.Rng) -> Text {
  "{rng.below(24).zero_pad(2)}:{rng.below(60).zero_pad(2)}:{rng.below(60).zero_pad(2)}"
}

fn pick(choices: [Text], edit rng: random.Rng) -> Str { choices[rng.below(choices.size)] }
