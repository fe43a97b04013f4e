.can-mark { cursor: pointer }
