#!/bin/sh
# Adds the package to a program that tries to see inside a token or a coalition, or otherwise misuse
# one. Each try has to be refused with its own error code, so that a typo can't pass for a refusal.
set -eu

package=$PWD
program=$(mktemp -d)
trap 'rm -rf "$program"' EXIT
cd "$program"
head -n 1 "$package/package.stet" > package.stet
stet add "$package" food/pantry
mkdir src

# Writes a program with $1 at its top level, and $2 as the last line of its main.
write_program() {
  cat > src/main.stet <<END
import food/pantry { Coalition }
$1

fn main() {
  coalition = Coalition.new([9; 16], 2)
  ann = coalition.token("Ann Lee", "12 Elm St")
  Console.print("{coalition.accepts(ann)}")
  $2
}
END
}

# Expects the program of $2 and $3 to be refused with the code $1.
refused() {
  write_program "$2" "$3"
  if stet check > said.txt 2>&1 || ! grep -q "error: $1:" said.txt; then
    cat src/main.stet said.txt
    echo "That should have been refused as $1."
    exit 1
  fi
}

# The program runs if it tries nothing, and a debug print shows only the limit.
write_program '' 'trace(ann); trace(coalition)'
stet run > printed.txt 2> said.txt
grep -qx 'true' printed.txt
grep -qx 'ann = Token { \.\. }' said.txt
grep -qx 'coalition = Coalition { limit: 2, \.\. }' said.txt

for value in ann coalition; do
  refused not-printable '' "Console.print(\"{$value}\")"
  refused not-comparable '' "_ = $value == $value"
  refused unmet-trait 'import bytes' "_ = bytes.encode($value)"
  refused unmet-trait 'import json' "_ = json.encode($value)"
done

for field in ann.record ann.key_fingerprint coalition.key coalition.issuer coalition.households; do
  refused private-field '' "_ = $field"
done

refused not-listed 'import food/pantry/token' '_ = token.record_id(ann)'

# Whoever provides a port might be written in another language, where a seal hides nothing.
refused not-yours 'port Outside { send(token: pantry.Token) }' 'Outside.send(ann)'
refused not-yours 'port Outside { send(coalition: Coalition) }' 'Outside.send(coalition)'

# Nor can a coalition be copied. If each pantry had a copy, a household would get the limit at each.
refused use-after-move 'type Desk { coalition: Coalition }' \
  '_ = [Desk { coalition }, Desk { coalition }]'
