{
  "signs": [
    { "name": "base", "command": "sh demo/sign.sh base 0.2", "timeout_seconds": 2 },
    {
      "name": "summit",
      "command": "sh demo/sign.sh summit 3",
      "lifts": ["gondola-lower", "gondola-upper", "ridge"],
      "fill_to": 3
    }
  ]
}
