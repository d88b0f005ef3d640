// What a lookup, an include or a string asks for, before its file and line are known.
import /src/pattern { Query }

pub data PlacedQuery { query: Query, offset: Int }
