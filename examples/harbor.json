{
  "name": "Project Harbor",
  "signing_date": "2027-03-01",
  "kinds": ["purchase", "finance", "services"],

  "people": {
    "ann": {"name": "Ann Lee"},
    "bo": {"name": "Bo Marsh", "away": [{"from": "2027-02-20", "until": "2027-03-05"}]},
    "chidi": {"name": "Chidi Okafor"},
    "dana": {"name": "Dana Ruiz", "description": "an individual"},
    "emile": {"name": "Émile Roux"},
    "farah": {"name": "Farah Khan"}
  },

  "companies": {
    "holdings": {
      "name": "Harbor Holdings LP",
      "description": "a Delaware limited partnership",
      "signers": [{"signer": "gp", "title": "General Partner", "may_sign": ["everything"]}]
    },
    "gp": {
      "name": "Harbor GP LLC",
      "description": "a Delaware limited liability company",
      "signers": [{"signer": "capital", "title": "Managing Member", "may_sign": ["everything"]}]
    },
    "capital": {
      "name": "Harbor Capital, Inc.",
      "signers": [
        {"signer": "bo", "title": "President", "may_sign": ["everything"]},
        {"signer": "chidi", "title": "Vice President", "may_sign": ["everything"], "up_to": 1000000},
        {"signer": "ann", "title": "Treasurer", "may_sign": ["finance", "spa"]}
      ]
    },
    "bank": {
      "name": "Northgate Bank plc",
      "signers": [
        {"signer": "emile", "title": "Director", "may_sign": ["finance"]},
        {"signer": "farah", "title": "Director", "may_sign": ["finance"], "term": {"until": "2027-12-31"}}
      ],
      "two_signatures": [{"for": ["everything"], "above": 5000000}]
    },
    "works": {
      "name": "Ruiz & Daughters Boatworks LLC",
      "signers": [{"signer": "dana", "title": "Manager", "may_sign": ["everything"]}]
    }
  },

  "documents": {
    "spa": {
      "title": "Share Purchase Agreement",
      "kind": "purchase",
      "value": 40000000,
      "parties": [
        {"party": "holdings", "roles": ["Buyer"]},
        {"party": "dana", "roles": ["Seller", "Sellers' Representative"]},
        {"party": "works", "roles": ["the Company"]}
      ]
    },
    "credit": {
      "title": "Credit Agreement",
      "kind": "finance",
      "value": 25000000,
      "parties": [
        {"party": "holdings", "roles": ["Borrower"]},
        {"party": "works", "roles": ["Guarantor"]},
        {"party": "bank", "roles": ["Lender", "Administrative Agent", "Collateral Agent"]},
        {"party": "holdings", "roles": ["Pledgor"]}
      ]
    },
    "consulting": {
      "title": "Consulting Agreement",
      "kind": "services",
      "value": 240000,
      "parties": [
        {"party": "holdings", "roles": ["Client"]},
        {"party": "dana", "roles": ["Consultant"]}
      ]
    }
  }
}
