.list div { min-width: 0; overflow-wrap: anywhere }
.list small { white-space: normal }
