# Release Notes for Your Upgrade

An HTTP service that assembles engineers' change posts into notes for each client's own upgrade.
