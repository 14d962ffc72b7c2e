# hybridflash
A flash layer for tiny controllers. It maps whole blocks, and absorbs scattered overwrites in a few log blocks.
