# The old catalog moved years ago.
/catalog/Big_Anvil.html    /acme/products/big-anvil
/catalog/Iron_Pot.html     /acme/products/iron-pot
/catalog/Rocket_Sled.html  /acme/products/rocket-sled

# Now Acme is becoming Zenith.
/acme/products/acme-saw         /zenith/shop/zenith-saw
/acme/products/big-anvil        /zenith/shop/big-anvil
/acme/products/classic-acme-axe /zenith/shop/classic-zenith-axe
/acme/products/glue-by-acme     /zenith/shop/glue-by-zenith
/acme/products/iron-pot         /zenith/shop/iron-pot
/acme/products/magnet           /zenith/shpo/magnet
/acme/products/rocket-sled      /zenith/shop/rocket-sled

/help     /support
/support  /help
/jobs     /zenith/careers
/jobs     /zenith/about
