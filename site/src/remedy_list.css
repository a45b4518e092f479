li span, li small { white-space: normal }
