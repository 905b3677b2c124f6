approval
borrowed
children
council
meeting
well-worn
