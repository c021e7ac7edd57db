{"from": "blue", "id": "1", "received": "2026-12-01T10:00:00+01:00", "type": "request", "numbers": ["+49301000001", "+49301000002"], "details": "account 4711"}
{"from": "green", "id": "1", "received": "2026-12-01T11:00:00+01:00", "type": "request", "numbers": ["+49301000003", "+49301000004"]}
{"from": "red", "id": "1", "received": "2026-12-01T13:00:00+01:00", "type": "objection", "case": "blue/1", "reason": "wrong_account"}
