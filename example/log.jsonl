{"type": "removed", "at": "2026-03-01T10:00:00Z", "member": "ann", "post": "p1", "category": "spam", "posted_at": "2026-03-01T09:00:00Z"}
{"type": "removed", "at": "2026-03-01T10:01:00Z", "member": "ann", "post": "p2", "category": "spam", "posted_at": "2026-03-01T09:04:00Z"}
{"type": "warned", "at": "2026-03-01T11:00:00Z", "member": "ann", "posts": ["p1", "p2"]}
{"type": "removed", "at": "2026-03-03T12:00:00Z", "member": "ann", "post": "p3", "category": "spam", "posted_at": "2026-03-03T08:00:00Z"}
{"type": "warned", "at": "2026-03-03T12:05:00Z", "member": "ann", "posts": ["p3"]}
{"type": "removed", "at": "2026-03-10T12:00:00Z", "member": "ann", "post": "p4", "category": "abuse", "posted_at": "2026-03-10T11:00:00Z"}
{"type": "removed", "at": "2026-03-10T15:00:00Z", "member": "bob", "post": "p5", "category": "spam", "posted_at": "2026-03-10T14:00:00Z"}
{"type": "appeal", "at": "2026-03-11T09:00:00Z", "member": "ann", "posts": ["p3"], "outcome": "granted"}
