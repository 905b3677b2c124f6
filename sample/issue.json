{
  "paper": "The Millbrook Courier",
  "date": "March 12, 1987",
  "pages": [
    {"page": 1, "width": 630, "height": 900, "boxes": [
      {"id": "nameplate", "x": 20, "y": 20, "width": 590, "height": 50, "font": "Old English", "size": 44, "text": "The Millbrook Courier"},
      {"id": "bridge-head", "x": 20, "y": 90, "width": 440, "height": 34, "font": "Helvetica", "size": 28, "bold": true, "text": "Council votes to close span"},
      {"id": "bridge-deck", "x": 20, "y": 126, "width": 440, "height": 18, "font": "Helvetica", "size": 14, "text": "Detour will add four miles to the school run"},
      {"id": "bridge-by", "x": 20, "y": 150, "width": 140, "height": 22, "font": "Helvetica", "size": 9, "bold": true, "text": "By Ann Lee\nStaff Writer"},
      {"id": "bridge-1", "x": 20, "y": 175, "width": 140, "height": 99, "font": "Times", "size": 9, "text": "  The Water Street bridge will\nclose on April 1, the town coun-\ncil decided on Monday, after an\nengineer found that two of its\ngirders had rusted through.\n  “We cannot wait for another\nwinter,” said Mayor Ruth Okafor.\n“I would not drive my own chil-\ndren across it.”"},
      {"id": "bridge-quote", "x": 20, "y": 280, "width": 140, "height": 50, "font": "Times", "size": 14, "italic": true, "text": "“We cannot wait for\nanother winter.”\n— Mayor Ruth Okafor"},
      {"id": "bridge-2", "x": 20, "y": 336, "width": 140, "height": 33, "font": "Times", "size": 9, "text": "  The vote was four to one. The\nlone objector, Hal Brandt, said\nthat the farms east of the river"},
      {"id": "bridge-photo", "x": 170, "y": 150, "width": 290, "height": 150, "picture": "bridge.svg"},
      {"id": "bridge-caption", "x": 170, "y": 303, "width": 290, "height": 20, "font": "Helvetica", "size": 8, "italic": true, "text": "The Water Street bridge, built in 1911, carries about 900\ncars a day."},
      {"id": "bridge-3", "x": 170, "y": 336, "width": 140, "height": 33, "font": "Times", "size": 9, "text": "would be cut off at planting time.\n  Repairs are expected to cost\n$240,000, of which the county has"},
      {"id": "bridge-4", "x": 320, "y": 336, "width": 140, "height": 33, "font": "Times", "size": 9, "text": "promised half. The rest must be bor-\nrowed, and that needs the ap-\nSee BRIDGE, page 2"},
      {"id": "fair-head", "x": 470, "y": 90, "width": 140, "height": 40, "font": "Helvetica", "size": 18, "bold": true, "text": "Science fair\ndraws 60"},
      {"id": "fair-1", "x": 470, "y": 135, "width": 140, "height": 66, "font": "Times", "size": 9, "text": "  Sixty pupils showed projects\nat the grade school on Saturday.\nFirst prize went to Dana Kowal-\nczyk, 11, for a working model\nof the town’s water tower.\nSee FAIR, page 3"}
    ]},
    {"page": 2, "width": 630, "height": 900, "boxes": [
      {"id": "folio", "x": 20, "y": 20, "width": 590, "height": 10, "font": "Helvetica", "size": 8, "italic": true, "text": "Page 2    The Millbrook Courier    March 12, 1987"},
      {"id": "jump-head", "x": 20, "y": 60, "width": 290, "height": 24, "font": "Helvetica", "size": 18, "bold": true, "text": "BRIDGE: Voters have last word"},
      {"id": "jump-from", "x": 20, "y": 88, "width": 140, "height": 11, "font": "Helvetica", "size": 9, "bold": true, "text": "Continued from page 1"},
      {"id": "jump-1", "x": 20, "y": 102, "width": 140, "height": 33, "font": "Times", "size": 9, "text": "proval of voters at a special meet-\ning on March 30.\n  Until then, trucks over five tons"},
      {"id": "jump-2", "x": 170, "y": 88, "width": 140, "height": 44, "font": "Times", "size": 9, "text": "are barred from the bridge, and\nschool buses will use the well-\nworn road past the quarry."},
      {"id": "ad-frame", "x": 320, "y": 60, "width": 290, "height": 120, "border": true, "text": ""},
      {"id": "ad-head", "x": 320, "y": 70, "width": 290, "height": 34, "font": "Futura", "size": 28, "bold": true, "text": "Spring sale!"},
      {"id": "ad-text", "x": 320, "y": 110, "width": 290, "height": 40, "font": "Futura", "size": 11, "text": "Mowers from $99 at Gill’s Hardware\n12 Main St. Call 555-0134."},
      {"id": "geese-photo", "x": 20, "y": 300, "width": 290, "height": 150, "picture": "geese.svg"},
      {"id": "geese-caption", "x": 20, "y": 453, "width": 290, "height": 10, "font": "Helvetica", "size": 8, "italic": true, "text": "The first geese of spring pass over Miller’s Pond."}
    ]}
  ]
}
