.alert { max-height: 14rem; overflow-y: auto; overflow-wrap: anywhere }
p, ul { margin-block: 0 }
