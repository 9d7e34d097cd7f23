// The scripts in test/ take numbers when they're run by hand, and none in the gate.

pub fn number_argument(position: Size, default: Int) -> Int {
  argument = Env.args().get(position) else return default
  argument.to_int() else panic("an argument isn't a number")
}
