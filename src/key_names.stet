// The keys that a profile can use without declaring them. A fixed list catches misspelled names.
import ./keyboard { Key }

const names = """
  a b c d e f g h i j k l m n o p q r s t u v w x y z 0 1 2 3 4 5 6 7 8 9
  f1 f2 f3 f4 f5 f6 f7 f8 f9 f10 f11 f12
  shift ctrl alt meta rshift rctrl ralt rmeta
  esc tab enter space backspace delete insert home end pageup pagedown up down left right
  grave minus equal lbracket rbracket backslash semicolon quote comma period slash
  capslock numlock scrolllock printscreen pause menu
  kp0 kp1 kp2 kp3 kp4 kp5 kp6 kp7 kp8 kp9 kpplus kpminus kpstar kpslash kpperiod kpenter
  """

pub fn standard() -> Set<Key> { Set.of(names.words().map(name => "{name}")) }
