#!/bin/sh
# Adds the package to a new program, where an import from the project's root would no longer work.
# Then runs README.md's examples there.
set -e
package=$PWD
folder=$(mktemp -d)
trap 'rm -rf "$folder"' EXIT

stet new "$folder/user" tool empty
cd "$folder/user"
stet add "$package" local/smalldict
cat > src/main.stet <<'END'
import local/smalldict

fn main() {
  texts = List.filled_by(200, n => "sensor=greenhouse-{n % 7} temperature={n} battery=ok")
  sender = smalldict.train_compact(texts.map(text => text.bytes), budget: 4096).dictionary
  receiver = smalldict.CompactDictionary.new(sender.bytes)
  Console.print(receiver.decode(sender.encode("battery=low"), max_bytes: 100).utf8_lossy())
}
END
test "$(stet run src/main.stet)" = battery=low

# Prints README.md's nth block of a language.
block() {
  awk -v fence='```'"$1" -v n="$2" '/^```/ { on = $0 == fence && ++seen == n; next } on' \
    "$package/README.md"
}

examples=$(grep -c '^```stet' "$package/README.md")
for n in $(seq "$examples"); do
  block stet "$n" > src/main.stet
  stet run src/main.stet > "$folder/printed"
  block text "$n" | diff - "$folder/printed"
done
