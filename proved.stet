// The claims on `add` start from the fields that were found. This covers finding them, for one type
// that has every tag but :priority and :phase. Those hold integers, which are read by way of a
// float, and that's only tested.
import ./fields { Field, Rated }
import ./tags { Tag }
import ./units { Current, Demand, PowerFactor }

pub data Fan { input: Demand, pf: PowerFactor? }
pub Fan is Rated { input as :watts, pf as :power_factor }

pub data Oven { label: Text, weight: Int, heat: Demand, controls: Demand, lamp: Current, fan: Fan }

pub Oven is Rated {
  label as :name, heat as :watts_at(0.9), controls as :volt_amperes, lamp as :amperes, fan as :parts
  skip weight
}

spec fn holds(field: Field, tag: Tag, units: Int) -> Bool {
  field.tag == tag and field.value is :number(amount) and amount.rounded?.units == units
}

pub fn fields_of(oven: Oven) -> List<Field> {
  claim result.size == 5
  claim result[0].tag == :name and result[0].value is :text(label) and label == oven.label
  claim holds(result[1], :watts_at(0.9), oven.heat.units)
  claim holds(result[2], :volt_amperes, oven.controls.units)
  claim holds(result[3], :amperes, oven.lamp.units)
  claim result[4].tag == :parts
  claim result[4].value is :record(fan)
    and fan.fields.size == 2
    and holds(fan.fields[0], :watts, oven.fan.input.units)
    and if oven.fan.pf is some(pf) {
      holds(fan.fields[1], :power_factor, pf.units)
    } else {
      fan.fields[1].value is :absent
    }

  fields.record_of(oven).fields
}
