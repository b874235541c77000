{
  "as_of": "2027-01-08",
  "plots": [
    {
      "id": "P",
      "entitlement": 500.00,
      "received": 200.00,
      "given": 0.00,
      "built": 400.00,
      "overbuilt": 0.00,
      "retained": 300.00,
      "granted": 600.00,
      "remaining": 100.00
    },
    {
      "id": "Q",
      "entitlement": 500.00,
      "received": 0.00,
      "given": 200.00,
      "built": 0.00,
      "overbuilt": 0.00,
      "retained": 300.00,
      "granted": 0.00,
      "remaining": 300.00
    }
  ],
  "contested": [],
  "transfers": [
    {
      "id": "T1",
      "date": "2020-01-01",
      "from": "Q",
      "to": "P",
      "recorded": 200.00,
      "moved": 200.00
    }
  ],
  "decisions": [
    {
      "application": "flats",
      "plot": "P",
      "requested": 600.00,
      "available": 700.00,
      "granted": 600.00,
      "replaces": [
        "house"
      ],
      "sources": [
        {
          "area": 400.00,
          "origin": {
            "land": "P"
          },
          "freed": true
        },
        {
          "area": 100.00,
          "origin": {
            "land": "P"
          }
        },
        {
          "area": 100.00,
          "origin": {
            "land": "Q",
            "transfer": "T1"
          }
        }
      ]
    },
    {
      "application": "garage",
      "plot": "P",
      "requested": 150.00,
      "available": 100.00,
      "granted": 0.00,
      "sources": [],
      "refusal": "too_little_area"
    }
  ],
  "sources": [
    {
      "origin": {
        "land": "P"
      },
      "held_by": "P",
      "size": 500.00,
      "uses": [
        {
          "use": {
            "application": "flats"
          },
          "area": 500.00
        }
      ],
      "unused": 0.00
    },
    {
      "origin": {
        "land": "Q",
        "transfer": "T1"
      },
      "held_by": "P",
      "size": 200.00,
      "uses": [
        {
          "use": {
            "application": "flats"
          },
          "area": 100.00
        }
      ],
      "unused": 100.00
    },
    {
      "origin": {
        "land": "Q"
      },
      "held_by": "Q",
      "size": 500.00,
      "uses": [
        {
          "use": {
            "transfer": "T1"
          },
          "area": 200.00
        }
      ],
      "unused": 300.00
    }
  ]
}
