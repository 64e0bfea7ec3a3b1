// Sets memory aside for long passages that several scenes share.
