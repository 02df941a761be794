import ./city { cohort_size }

// The households, from the top of the shell down as they stood at the founding.
pub const family_names: [Str; cohort_size] = [
  "Highwater", "Nacre", "Vane", "Keel", "Marlin", "Sable", "Corrie", "Fathom", "Tarr", "Limpet",
  "Reed", "Cockle", "Sprat", "Oakum", "Weir", "Dulse", "Wrack", "Gull", "Brine", "Silt", "Winkle",
  "Eddy", "Shoal", "Skerry",
]

pub const girls: [Str; cohort_size] = [
  "Ada", "Bryn", "Cora", "Dessa", "Edda", "Fen", "Greta", "Hana", "Isla", "Juno", "Kaia", "Lio",
  "Mira", "Nuala", "Oona", "Pia", "Runa", "Sefa", "Tamsin", "Uma", "Vesna", "Wren", "Yara", "Zola",
]

pub const boys: [Str; cohort_size] = [
  "Anselm", "Bram", "Cai", "Dov", "Emeka", "Finn", "Goro", "Hale", "Ivo", "Joss", "Kofi", "Lev",
  "Mateo", "Nils", "Orin", "Pell", "Rafi", "Soren", "Tane", "Ulric", "Vik", "Wim", "Yusuf", "Zeno",
]
