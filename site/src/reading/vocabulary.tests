expect weekday("thurs") == :thursday and weekday("frida") is none and weekday("") is none
expect plural_weekday("sundays") == :sunday and plural_weekday("suns") is none
expect month("sept") == :september and month("marc") is none
expect count("twelve") == 12 and count("40") == 40 and count("99999999999999999999") is none
expect ordinal("22nd") == 22 and ordinal("tenth") == 10 and ordinal("bath") is none
expect correct_spelling("tuesdays") is none and correct_spelling("expect") is none

test "each kind of slip is recognized" {
  expect correct_spelling(each("teusday", "tusday", "tuessday", "tuesdey")) == "Tuesday"
}
