{"from": "blue", "id": "2", "received": "2026-12-02T09:30:00+01:00", "type": "correction", "case": "blue/1", "details": "account 4712"}
{"from": "red", "id": "2", "received": "2026-12-02T14:00:00+01:00", "type": "approval", "case": "blue/1"}
