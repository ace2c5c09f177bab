{
  "mutations": [
    {"name": "soft", "from": "p", "to": "b"},
    {"name": "soft", "from": "t", "to": "d"},
    {"name": "soft", "from": "c", "to": "g"},
    {"name": "soft", "from": "b", "to": "f"},
    {"name": "soft", "from": "d", "to": "dd"},
    {"name": "soft", "from": "g", "to": ""},
    {"name": "soft", "from": "m", "to": "f"},
    {"name": "soft", "from": "ll", "to": "l"},
    {"name": "soft", "from": "rh", "to": "r"},
    {"name": "nasal", "from": "p", "to": "mh"},
    {"name": "nasal", "from": "t", "to": "nh"},
    {"name": "nasal", "from": "c", "to": "ngh"},
    {"name": "nasal", "from": "b", "to": "m"},
    {"name": "nasal", "from": "d", "to": "n"},
    {"name": "nasal", "from": "g", "to": "ng"},
    {"name": "aspirate", "from": "p", "to": "ph"},
    {"name": "aspirate", "from": "t", "to": "th"},
    {"name": "aspirate", "from": "c", "to": "ch"},
    {"name": "added h", "from": "a", "to": "ha"},
    {"name": "added h", "from": "e", "to": "he"},
    {"name": "added h", "from": "i", "to": "hi"},
    {"name": "added h", "from": "o", "to": "ho"},
    {"name": "added h", "from": "u", "to": "hu"},
    {"name": "added h", "from": "w", "to": "hw"},
    {"name": "added h", "from": "y", "to": "hy"},
    {"name": "added h", "from": "â", "to": "hâ"},
    {"name": "added h", "from": "ê", "to": "hê"},
    {"name": "added h", "from": "î", "to": "hî"},
    {"name": "added h", "from": "ô", "to": "hô"},
    {"name": "added h", "from": "û", "to": "hû"},
    {"name": "added h", "from": "ŵ", "to": "hŵ"},
    {"name": "added h", "from": "ŷ", "to": "hŷ"}
  ]
}
