{
  "letters": [
    "a", "b", "c", "ch", "d", "dd", "e", "f", "ff", "g", "ng", "h", "i", "j", "k", "l", "ll",
    "m", "n", "o", "p", "ph", "q", "r", "rh", "s", "t", "th", "u", "v", "w", "x", "y", "z"
  ],
  "variants": {
    "â": "a", "á": "a", "à": "a", "ä": "a",
    "ê": "e", "é": "e", "è": "e", "ë": "e",
    "î": "i", "í": "i", "ì": "i", "ï": "i",
    "ô": "o", "ó": "o", "ò": "o", "ö": "o",
    "û": "u", "ú": "u", "ù": "u", "ü": "u",
    "ŵ": "w", "ẃ": "w", "ẁ": "w", "ẅ": "w",
    "ŷ": "y", "ý": "y", "ỳ": "y", "ÿ": "y"
  },
  "exceptions": ["ban|gor", "llan|g*", "bryn|g*", "dan|gos*", "ar|holiad*"]
}
