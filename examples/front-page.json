{
  "blocks": [
    {"id": "flood",      "kind": "headline", "x": 0,   "y": 0,   "width": 620, "height": 60},
    {"id": "flood-1",    "kind": "body",     "x": 0,   "y": 80,  "width": 300, "height": 100},
    {"id": "flood-3",    "kind": "body",     "x": 320, "y": 80,  "width": 300, "height": 100},
    {"id": "river",      "kind": "picture",  "x": 0,   "y": 200, "width": 620, "height": 200},
    {"id": "river-note", "kind": "caption",  "x": 0,   "y": 410, "width": 620, "height": 20},
    {"id": "flood-2",    "kind": "body",     "x": 0,   "y": 450, "width": 300, "height": 100},
    {"id": "flood-4",    "kind": "body",     "x": 320, "y": 450, "width": 300, "height": 100},
    {"id": "vote",       "kind": "headline", "x": 0,   "y": 590, "width": 300, "height": 40},
    {"id": "fair",       "kind": "headline", "x": 320, "y": 590, "width": 300, "height": 40},
    {"id": "vote-1",     "kind": "body",     "x": 0,   "y": 640, "width": 300, "height": 150},
    {"id": "fair-1",     "kind": "body",     "x": 320, "y": 640, "width": 300, "height": 150},
    {"id": "notice",     "kind": "body",     "x": 160, "y": 810, "width": 300, "height": 60}
  ],
  "dividers": [
    {"x1": 0, "y1": 568, "x2": 620, "y2": 572, "story_boundary": true}
  ]
}
