{
  "hold_at": 10,
  "session_limit": { "points": 20, "amount": 1000 },
  "verbs": {
    "status": { "points": 0 },
    "show": { "points": 0, "takes": ["target"] },
    "post": { "points": 2, "takes": ["target", "amount"], "memo": true },
    "transfer": { "points": 3, "takes": ["target", "target", "amount"], "memo": true },
    "delete": { "points": 10, "takes": ["target"] }
  },
  "targets": {
    "cash": 0,
    "expenses:*": 0,
    "expenses:directors*": 8,
    "bank": 4,
    "payroll*": 8
  }
}
