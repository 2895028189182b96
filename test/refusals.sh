#!/bin/sh
# A record type that would need a guess has to stop its caller's build, at the field that's at fault.
set -e

mkdir -p tmp/refusals
trap 'rm -rf tmp/refusals' EXIT
program=tmp/refusals/caller.stet
output=tmp/refusals/output

# Builds a caller that adds $2 to an inventory. The declarations in $1 start at line 2.
build() {
  cat > $program <<END
import phases
$1
fn main() {
  var inventory = phases.Inventory(230)
  inventory.add($2)
}
END
  stet build $program --dev -o tmp/refusals/caller > $output 2>&1
}

# Expects that build to fail, and to print $3.
refused() {
  if build "$1" "$2"; then echo "This was accepted: $1"; exit 1; fi
  grep -qF "$3" $output || { echo "Expected: $3"; cat $output; exit 1; }
}

one_error() { [ "$(grep -c ': error: ' $output)" = 1 ] || { cat $output; exit 1; }; }

fan='data Fan { motor: F64, lamp: F64 }'
fans='List<Fan>()'

build "$fan
Fan is phases.Rated { motor as :amperes; skip lamp }" "$fans" || { cat $output; exit 1; }

refused "$fan
Fan is phases.Rated { motor as :amperes }" "$fans" \
  'caller.stet:2:24: error: refused: Fan.lamp has no unit tag'

refused "$fan" "$fans" 'caller.stet:2:12: error: refused: Fan.motor has no unit tag'

refused "$fan
Fan is phases.Rated { motor as :amperes, lamp as :watts }" "$fans" \
  'caller.stet:2:24: error: refused: Fan.lamp is in watts but has no power factor'

refused "$fan
Fan is phases.Rated { motor as :amperes, lamp as :watts_at(1.5) }" "$fans" \
  'caller.stet:3:60: error: literal-range'

refused "$fan
data Rig { fans: List<Fan> }
Rig is phases.Rated { fans as :parts }" 'List<Rig>()' \
  'caller.stet:2:12: error: refused: This is about `Fan`, inside `Rig`. Fan.motor has no unit tag'

refused 'data Fan { motor: F64, is_hired: Bool }
Fan is phases.Rated { motor as :amperes }' "$fans" 'the part `is_hired` is a `Bool`'

refused '' '[2000.0]' 'A device has to be a record, not a number'

# A tuple has no fields to tag.
no_tuples="A tuple can't be tagged, so a record type is needed in its place"
refused '' '[("Urn", 2000)]' "$no_tuples"

rig='data Rig { lamp: F64, pair: (Text, Int) }'
refused "$rig
Rig is phases.Rated { lamp as :amperes, pair as :parts }" 'List<Rig>()' \
  "caller.stet:2:23: error: refused: Rig.pair holds a tuple. $no_tuples"

build "$rig
Rig is phases.Rated { lamp as :amperes; skip pair }" 'List<Rig>()' || { cat $output; exit 1; }

# However a tuple is held, it gets one error, which is at the field if there is one.
for type in '(Int, Int)' '(Fan, Fan)' '(Int, Int)?' 'List<(Text, Int)>' 'Box<(Int, Int)>' 'Pair' \
  'List<List<(Int, (Int, Int))>>'; do
  types="$fan
Fan is phases.Rated { motor as :amperes; skip lamp }
type Pair = distinct (Text, Int)"
  refused "$types" "List<$type>()" "$no_tuples"
  one_error

  for tag in 'pair as :parts' 'pair as :amperes' 'pair as :priority' ''; do
    refused "data Rig { lamp: F64, pair: $type }
Rig is phases.Rated { lamp as :amperes; $tag }
$types" 'List<Rig>()' "caller.stet:2:23: error: refused: Rig.pair holds a tuple. $no_tuples"
    one_error
  done
done

# The compiler refuses a tuple that holds a Bool before the package sees it.
refused '' '[("Urn", true)]' "$no_tuples"
refused 'data Rig { lamp: F64, pair: (Text, Bool) }
Rig is phases.Rated { lamp as :amperes, pair as :parts }' 'List<Rig>()' "$no_tuples"
grep -qF 'the part `pair.1`' $output || { cat $output; exit 1; }

# If a load's tag were allowed on any of these, the field would never be counted.
for type in 'List<F64>' 'List<F64>?' 'Text' 'Text?' 'Box<Text>'; do
  refused "data Fan { motor: F64, lamp: $type }
Fan is phases.Rated { motor as :amperes, lamp as :amperes }" "$fans" \
    'caller.stet:2:24: error: refused: Fan.lamp holds'
done

refused "$fan
Fan is phases.Rated { motor as :amperes, lamp as :parts }" "$fans" \
  'caller.stet:2:24: error: refused: Fan.lamp holds a number'

for type in 'Text' 'F64' 'F32?' 'phases.Amperes' 'List<Int>'; do
  refused "data Fan { motor: F64, rank: $type }
Fan is phases.Rated { motor as :amperes, rank as :priority }" "$fans" \
    "caller.stet:2:24: error: refused: Fan.rank is tagged as a priority, but doesn't hold an integer"
done

refused 'data Fan { motor: F64, rank: Int, level: u8? }
Fan is phases.Rated { motor as :amperes, rank as :priority, level as :priority }' "$fans" \
  'caller.stet:2:24: error: refused: Fan.rank shares a tag that only one field can have'

for type in 'Text' 'F64' 'F32?' 'phases.Amperes' 'List<Int>'; do
  refused "data Fan { motor: F64, leg: $type }
Fan is phases.Rated { motor as :amperes, leg as :phase }" "$fans" \
    "caller.stet:2:24: error: refused: Fan.leg is tagged as a phase, but doesn't hold an integer"
done

refused 'data Fan { motor: F64, leg: Int, line: u8? }
Fan is phases.Rated { motor as :amperes, leg as :phase, line as :phase }' "$fans" \
  'caller.stet:2:24: error: refused: Fan.leg shares a tag that only one field can have'

refused 'data Fan { motor: F64, label: Text, asset: Text }
Fan is phases.Rated { motor as :amperes, label as :name, asset as :name }' "$fans" \
  'caller.stet:2:24: error: refused: Fan.label shares a tag that only one field can have'

# None of these types' own watts use their power factor, so their load would be counted at another.
for type in 'F64' 'F64?'; do
  refused "data Fan { motor: F64, pf: $type }
Fan is phases.Rated { motor as :watts_at(1), pf as :power_factor }" "$fans" \
    'caller.stet:2:24: error: refused: Fan.pf is an unused power factor'
done

refused 'data Fan { motor: F64, pf: F64 }
Fan is phases.Rated { motor as :watts_at(1), pf as :power_factor }
data Rig { fans: List<Fan> }
Rig is phases.Rated { fans as :parts }' 'List<Rig>()' 'Fan.pf is an unused power factor'

for type in 'Fan' 'Fan?' 'List<Fan>'; do
  refused "data Rig { pf: F64, fans: $type }
Rig is phases.Rated { pf as :power_factor, fans as :parts }
$fan
Fan is phases.Rated { motor as :watts_at(1); skip lamp }" 'List<Rig>()' \
    'caller.stet:2:12: error: refused: Rig.pf is an unused power factor'
done

# A list's priority that's out of range stops the build, or the program if it's only known then.
tagged_fan="$fan
Fan is phases.Rated { motor as :amperes; skip lamp }"
refused "$tagged_fan" "$fans, priority: 0" 'error: literal-range'
refused "$tagged_fan" "$fans, priority: 10" 'error: literal-range'

build "$tagged_fan" "$fans, priority: 9 + Env.args().size" || { cat $output; exit 1; }
tmp/refusals/caller
if tmp/refusals/caller ten > $output 2>&1; then echo "A priority of 10 was accepted"; exit 1; fi
grep -q 'not a valid Priority' $output || { cat $output; exit 1; }
