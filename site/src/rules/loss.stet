// What one regulator wastes.
import ./curve { full_efficiency }
import ./parts { Regulator }
import ./units { Millivolts, Nanowatts, highest_current }

pub data Loss { conversion: Nanowatts = 0, idle: Nanowatts = 0 }

pub fn Loss.total(self) -> Nanowatts { @conversion + @idle }

// What `regulator` loses in delivering `output` from a supply of `input_voltage`. One that delivers
// nothing is asleep.
pub fn loss_in(regulator: Regulator, input_voltage: Millivolts, output: Nanowatts) -> Loss {
  claim if output == 0 { result == Loss {} }
  claim if output > 0 { result.idle == input_voltage * regulator.idle }

  // Up to 10 A, a linear regulator draws the current that it delivers, and any other draws its
  // output over its efficiency. Both are rounded down to a nanowatt.
  spec drawn = output + result.conversion
  claim if 0 < output <= regulator.voltage * highest_current {
    if regulator.kind == :linear {
      drawn == output * max(input_voltage, regulator.voltage) / regulator.voltage
    } else {
      drawn == output * full_efficiency / regulator.curve.at(F64(output) / F64(regulator.voltage))
    }
  }

  if output == 0 { return Loss {} }
  Loss {
    conversion: conversion_loss(regulator, input_voltage, output),
    idle: input_voltage * regulator.idle,
  }
}

fn conversion_loss(
  regulator: Regulator,
  input_voltage: Millivolts,
  output: Nanowatts,
) -> Nanowatts {
  // No supply is rated past `highest_current`, so the loss stops growing there. Otherwise a chain
  // of overloaded regulators could multiply it until it overflowed.
  converted = min(output, regulator.voltage * highest_current)

  // A linear regulator passes its current straight through, and burns the voltage that's left over.
  if regulator.kind == :linear {
    return converted * max(input_voltage - regulator.voltage, 0) / regulator.voltage
  }

  efficiency = regulator.curve.at(F64(converted) / F64(regulator.voltage))
  converted * (full_efficiency - efficiency) / efficiency
}
