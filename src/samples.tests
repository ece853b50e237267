// Helpers that the tests share.
import json
import ./tree { Node }
import ./tree_json

pub fn config(source: Str) -> Node { tree_json.read_config(json.parse(source).tree()) }
