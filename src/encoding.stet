// Turns a file's bytes into text, by the character set that its ~V record names.
import ./records

// The characters of the bytes from 128 to 255.
const windows_1252 = "€�‚ƒ„…†‡ˆ‰Š‹Œ�Ž��‘’“”•–—˜™š›œ�žŸ"
  + "\u{a0}¡¢£¤¥¦§¨©ª«¬\u{ad}®¯°±²³´µ¶·¸¹º»¼½¾¿"
  + "ÀÁÂÃÄÅÆÇÈÉÊËÌÍÎÏÐÑÒÓÔÕÖ×ØÙÚÛÜÝÞß"
  + "àáâãäåæçèéêëìíîïðñòóôõö÷øùúûüýþÿ"

const dos_850 = "ÇüéâäàåçêëèïîìÄÅÉæÆôöòûùÿÖÜø£Ø×ƒ"
  + "áíóúñÑªº¿®¬½¼¡«»░▒▓│┤ÁÂÀ©╣║╗╝¢¥┐"
  + "└┴┬├─┼ãÃ╚╔╩╦╠═╬¤ðÐÊËÈıÍÎÏ┘┌█▄¦Ì▀"
  + "ÓßÔÒõÕµþÞÚÛÙýÝ¯´\u{ad}±‗¾¶§÷¸°¨·¹³²■\u{a0}"

const dos_437 = "ÇüéâäàåçêëèïîìÄÅÉæÆôöòûùÿÖÜ¢£¥₧ƒ"
  + "áíóúñÑªº¿⌐¬½¼¡«»░▒▓│┤╡╢╖╕╣║╗╝╜╛┐"
  + "└┴┬├─┼╞╟╚╔╩╦╠═╬╧╨╤╥╙╘╒╓╫╪┘┌█▄▌▐▀"
  + "αßΓπΣσµτΦΘΩδ∞φε∩≡±≥≤⌠⌡÷≈°∙·√ⁿ²■\u{a0}"

// `unknown_name` is the file's character set, if it isn't one of the standard's.
pub data Decoded { text: Text, unknown_name: Text? = none }

pub fn decode(bytes: [u8]) -> Decoded {
  // Editors save a file as UTF-8 without mending its ~V, and the other sets' accented letters are
  // hardly ever valid UTF-8.
  if bytes.utf8() is some(text) { return Decoded { text } }

  name = declared_name(bytes)
  match name.upper_ascii() {
    "" | "850" => Decoded { text: decode_with(dos_850, bytes) }
    "437" => Decoded { text: decode_with(dos_437, bytes) }
    "ANSI" => Decoded { text: decode_with(windows_1252, bytes) }
    "UTF-8" | "UTF8" => Decoded { text: bytes.utf8_lossy() }
    else => Decoded { text: decode_with(windows_1252, bytes), unknown_name: name }
  }
}

fn declared_name(bytes: [u8]) -> Text {
  start = bytes.find_bytes("~V") else return ""
  end = start + 1 + bytes[start + 1..].find_or_end('~')
  header = Text.from_latin1(bytes[start..end])
  records.split(header)[0].field(5).text
}

fn decode_with(upper_half: Str, bytes: [u8]) -> Text {
  characters = upper_half.char_list()
  var text = ""
  for byte in bytes {
    text.push_char(if byte < 128 { Char(byte) } else { characters[byte - 128] })
  }

  text
}
