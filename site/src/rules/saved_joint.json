{"settings":{"name":"","tray_size":12,"usual_loss":0.050,"cut_length":4,"least_length":60},
"cables":[[1,{"name":"West","code":{"tubes":{"colors":["blue","orange"]},"strands":{"colors":["blue","orange","green","brown","slate","white"]},"count":12},"slack":72}],
[2,{"name":"East","code":{"tubes":{"colors":["blue","orange","green"]},"strands":{"colors":["blue","orange","green","brown"]},"count":12},"slack":72}]],
"live_ends":[{"cable":1,"number":12}],
"routes":[[1,{"name":"Trunk","allowance":0.150,"layout":"parallel"}],[2,{"name":"Ring","allowance":0.300,"layout":"series"}]],
"splices":[[{"tray":1,"position":1},{"route":1,"left":{"cable":1,"number":2},"right":{"cable":2,"number":1},"loss":0.200,
"log":[{"fused":0.100},{"broke":[{"cable":1,"number":1},3]},{"moved":{"side":"left","from":{"cable":1,"number":1},"to":{"cable":1,"number":2},"reason":"too_short"}},{"fused":0.300},{"corrected":0.200},"kept"]}],
[{"tray":1,"position":2},{"route":2,"left":{"cable":1,"number":3},"right":{"cable":2,"number":4},"log":[{"moved":{"side":"right","from":{"cable":2,"number":3},"to":{"cable":2,"number":4},"reason":"is_live"}}]}]],
"wear":[[{"cable":1,"number":1},{"broke_at":3,"cut":0}],[{"cable":2,"number":1},{"cut":8}],[{"cable":1,"number":2},{"cut":4}]]}
