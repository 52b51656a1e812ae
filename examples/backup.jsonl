{"jsonrpc":"2.0","id":1,"method":"load","params":{"blocks":[{"name":"elm","people":30},{"name":"oak","people":20},{"name":"ash","people":20}],"shelters":[{"name":"school","size":40},{"name":"park","size":100},{"name":"clinic","size":25}],"lanes":[{"name":"elm-oak","from":"elm","to":"oak","minutes":1,"capacity":10},{"name":"oak-school","from":"oak","to":"school","minutes":2,"capacity":10},{"name":"elm-park","from":"elm","to":"park","minutes":4,"capacity":5},{"name":"school-clinic","from":"school","to":"clinic","minutes":1,"capacity":10},{"name":"ash-clinic","from":"ash","to":"clinic","minutes":2,"capacity":20}]}}
{"jsonrpc":"2.0","id":2,"method":"rehearse","params":{"progress_every":0,"cards":[{"block":"elm","shelter":"school"},{"block":"ash","shelter":"clinic","start":6}]}}
{"jsonrpc":"2.0","id":3,"method":"rehearse","params":{"progress_every":0,"cards":[{"block":"elm","shelter":"school","backup":"park"},{"block":"ash","shelter":"clinic","start":6}]}}
