{
"/index":
  {"entries": [{"type": "heading", "id": "60cc3010fc28ad7c2080451c", "name": "Llan", "kind": "place", "issues": [{"issue": 2, "title": "Chwefror", "pages": "1", "ranges": [{"first": 1, "last": 1}]}], "see_also": []}]},
"/index/60cc3010fc28ad7c2080451c":
  {"type": "heading", "id": "60cc3010fc28ad7c2080451c", "name": "Llan", "kind": "place", "issues": [{"issue": 2, "title": "Chwefror", "pages": "1", "ranges": [{"first": 1, "last": 1}], "articles": [{"title": "Stori", "pages": "1", "ranges": [{"first": 1, "last": 1}]}]}], "see_also": []},
"/standing-choices":
  {"choices": [{"id": "066495aa28bc48aeea11b368916cd01f", "words": "arth", "candidates": [{"heading": "cc59806cbe86de8853c7dfcf", "name": "Garth", "kind": "place", "is_accepted": false}]}]},
"/articles/066495aa28b0908b9bfa0394c19f8dbf/proposals":
  {"questions": 1, "proposals": [{"id": "8e09d3eddd76bf55bbf0b561", "status": "decided", "words": "Ysgol", "context": "Ysgol y Graig", "pages": [1], "candidates": [{"heading": "cc6043b1cf2f586169200956", "name": "Ysgol", "kind": "place", "is_accepted": true}]}, {"id": "afb13cfc2b19564c20b89dac", "status": "question", "words": "Graig", "context": "Ysgol y Graig", "pages": [1], "candidates": [{"heading": "9331498691c505b925a1c6f2", "name": "Craig", "kind": "place", "mutation": "soft", "is_accepted": false}]}]},
"/articles/066495aa28b86007790c3561dc6e528e/proposals":
  {"questions": 1, "proposals": [{"id": "2e8b9ad68493fd91c97edafd", "status": "question", "words": "Lan", "context": "i Lan", "pages": [1], "candidates": [{"heading": "828bfcdbc62c3bd40b2f024b", "name": "Glan", "kind": "place", "mutation": "soft", "is_accepted": false}, {"heading": "60cc3010fc28ad7c2080451c", "name": "Llan", "kind": "place", "mutation": "soft", "is_accepted": false}]}]},
"/articles/066495aa28b861aa1559bec3fb3a464e/proposals":
  {"questions": 0, "proposals": [{"id": "2a1eb90da9d108eb0939d396", "status": "decided", "words": "arth", "context": "arth, arth, Llan", "pages": [1], "candidates": [{"heading": "cc59806cbe86de8853c7dfcf", "name": "Garth", "kind": "place", "mutation": "soft", "is_accepted": false}]}, {"id": "67d39a29be09c6bba234c9fd", "status": "decided", "words": "arth", "context": "arth, arth, Llan", "pages": [1], "candidates": [{"heading": "cc59806cbe86de8853c7dfcf", "name": "Garth", "kind": "place", "mutation": "soft", "is_accepted": false}], "standing_choice": "066495aa28bc48aeea11b368916cd01f"}, {"id": "fad1ae4e899e572026bb285f", "status": "proposed", "words": "Llan", "context": "arth, arth, Llan", "pages": [1], "candidates": [{"heading": "60cc3010fc28ad7c2080451c", "name": "Llan", "kind": "place", "is_accepted": true}]}]},
"/issues/1/questions?limit=1":
  {"total": 2, "questions": [{"id": "afb13cfc2b19564c20b89dac", "status": "question", "words": "Graig", "context": "Ysgol y Graig", "pages": [1], "candidates": [{"heading": "9331498691c505b925a1c6f2", "name": "Craig", "kind": "place", "mutation": "soft", "is_accepted": false}], "article": {"id": "066495aa28b0908b9bfa0394c19f8dbf", "title": "Stori", "status": "draft"}}], "next": "1.066495aa28b0908b9bfa0394c19f8dbf.1.3"},
"/issues/1/questions?limit=1&cursor=1.066495aa28b0908b9bfa0394c19f8dbf.1.3":
  {"total": 2, "questions": [{"id": "2e8b9ad68493fd91c97edafd", "status": "question", "words": "Lan", "context": "i Lan", "pages": [1], "candidates": [{"heading": "828bfcdbc62c3bd40b2f024b", "name": "Glan", "kind": "place", "mutation": "soft", "is_accepted": false}, {"heading": "60cc3010fc28ad7c2080451c", "name": "Llan", "kind": "place", "mutation": "soft", "is_accepted": false}], "article": {"id": "066495aa28b86007790c3561dc6e528e", "title": "Stori", "status": "draft"}}]}
}
