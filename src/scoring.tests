import ./helpers { flattened }
import ./learning

// These folders have the renamed word twice in some titles, so they propose more rewrites than a
// move can try. Each was shrunk from a drawn folder, for as long as it needed `Recent.add` to drop
// a rewrite that has missed a move before one that has few votes.
const titles_kept = """
  /old1/x/12997_Acme_Acme_Rocket_Cafés_été.mp3 /new1/x/zenith_zenith_rocket_cafés_été.html
  /old1/x/14885_Acme_Acme_Html.mp3 /new1/x/zenith_zenith_html.html
  /old1/x/16385_10_acme_cafés_cafés_acme.mp3 /new1/x/10_zenith_cafés_cafés_zenith.html
  /old1/x/2026_Acme_Acme_P_Rocket.mp3 /new1/x/zenith_zenith_p_rocket.html
  /old1/x/226_Acme_Cafés_Acme_Skates_Html_Cafés.mp3 /new1/x/zenith_cafés_zenith_skates_html_cafés.html
  /old1/x/33125_10_acme_4x4_acme.mp3 /new1/x/10_zenith_4x4_zenith.html
  /old1/x/36865_top_acme_acme.mp3 /new1/x/top_zenith_zenith.html
  /old1/x/44945_4x4_anvil.mp3 /new1/x/4x4_anvil.html
  /old1/x/50177_Big.mp3 /new1/x/big.html
  /old1/x/82_anvil_p.mp3 /new1/x/anvil_p.html
  /old1/x/z/21026_Rope_Html_10_2024.mp3 /new1/x/z/rope_html_10_2024.html
  /old1/x/z/2210_acme_été_10_acme.mp3 /new1/x/z/zenith_été_10_zenith.html
  /old1/x/z/2402_top_rocket_acme_top_big_acme.mp3 /new1/x/z/top_rocket_zenith_top_big_zenith.html
  /old1/x/z/25601_Acme_10_2024_Acme_Rope_Rocket.mp3 /new1/x/z/zenith_10_2024_zenith_rope_rocket.html
  /old1/x/z/26245_cafés_p.mp3 /new1/x/z/cafés_p.html
  /old1/x/z/4901_Skates_Acme_Acme_Top.mp3 /new1/x/z/skates_zenith_zenith_top.html
  /old1/y/12101_4x4_été.mp3 /new1/y/4x4_été.html
  /old1/y/1522_10_été_acme_acme.mp3 /new1/y/10_été_zenith_zenith.html
  /old1/y/25922_Rocket_Big_Html.mp3 /new1/y/rocket_big_html.html
  /old1/y/27557_Big.mp3 /new1/y/big.html
  /old1/y/72362_été_acme_acme.mp3 /new1/y/été_zenith_zenith.html
  /old1/y/x/w/1226_Rocket_Cafés_2024.mp3 /new1/y/x/w/rocket_cafés_2024.html
  /old1/y/x/w/40001_4x4_P_Acme_Acme_4x4.mp3 /new1/y/x/w/4x4_p_zenith_zenith_4x4.html
  /old1/y/x/w/63002_été_big_été_top.mp3 /new1/y/x/w/été_big_été_top.html
  /old1/y/x/w/677_Anvil_Rocket.mp3 /new1/y/x/w/anvil_rocket.html
  /old1/y/x/w/730_skates_4x4.mp3 /new1/y/x/w/skates_4x4.html
  /old1/y/x/w/75626_4x4_Acme_Acme.mp3 /new1/y/x/w/4x4_zenith_zenith.html
  """

const titles_joined = """
  /old3/x/10610/4x4.html /new3/x/4x4-10610.html
  /old3/x/11026/P.html /new3/x/p-11026.html
  /old3/x/1157/top-anvil-top-cafés.html /new3/x/top_anvil_top_cafés-1157.html
  /old3/x/11882/4x4.html /new3/x/4x4-11882.html
  /old3/x/16901/acme-skates-acme.html /new3/x/zenith_skates_zenith-16901.html
  /old3/x/17/acme-acme-4x4.html /new3/x/zenith_zenith_4x4-17.html
  /old3/x/2705/Anvil-Rocket-10.html /new3/x/anvil_rocket_10-2705.html
  /old3/x/28562/Top-2024.html /new3/x/top_2024-28562.html
  /old3/x/33125/acme-top-skates-skates-été-acme.html /new3/x/zenith_top_skates_skates_été_zenith-33125.html
  /old3/x/3722/4x4-skates-anvil-html.html /new3/x/4x4_skates_anvil_html-3722.html
  /old3/x/37250/acme-acme-p.html /new3/x/zenith_zenith_p-37250.html
  /old3/x/46226/4x4-Acme-10-Acme-P.html /new3/x/4x4_zenith_10_zenith_p-46226.html
  /old3/x/62002/acme-acme-top.html /new3/x/zenith_zenith_top-62002.html
  /old3/x/6242/2024.html /new3/x/2024-6242.html
  /old3/x/6401/Html-Acme-Rocket-Acme-Skates.html /new3/x/html_zenith_rocket_zenith_skates-6401.html
  /old3/x/8650/big.html /new3/x/big-8650.html
  /old3/x/z/1370/cafés-rope-été-big.html /new3/x/z/cafés_rope_été_big-1370.html
  /old3/x/z/1601/html-html-acme-anvil-anvil-acme.html /new3/x/z/html_html_zenith_anvil_anvil_zenith-1601.html
  /old3/x/z/18770/Top-Acme-10-été-Acme-Big.html /new3/x/z/top_zenith_10_été_zenith_big-18770.html
  /old3/x/z/19601/Rocket.html /new3/x/z/rocket-19601.html
  /old3/x/z/197/big.html /new3/x/z/big-197.html
  /old3/x/z/6562/acme-2024-html-acme-4x4.html /new3/x/z/zenith_2024_html_zenith_4x4-6562.html
  /old3/x/z/71290/Rocket-été.html /new3/x/z/rocket_été-71290.html
  /old3/x/z/72362/Rope-Acme-P-Acme-Big.html /new3/x/z/rope_zenith_p_zenith_big-72362.html
  /old3/x/z/72901/Rope-Html-Big-Html.html /new3/x/z/rope_html_big_html-72901.html
  /old3/x/z/86437/Rocket.html /new3/x/z/rocket-86437.html
  /old3/y/101/acme-4x4-rocket-rocket-acme.html /new3/y/zenith_4x4_rocket_rocket_zenith-101.html
  /old3/y/12101/P-P.html /new3/y/p_p-12101.html
  /old3/y/1226/Acme-Big-Big-Rope-Acme.html /new3/y/zenith_big_big_rope_zenith-1226.html
  /old3/y/13925/cafés-cafés-anvil.html /new3/y/cafés_cafés_anvil-13925.html
  /old3/y/16385/Anvil.html /new3/y/anvil-16385.html
  /old3/y/17957/rocket-anvil-rope-html.html /new3/y/rocket_anvil_rope_html-17957.html
  /old3/y/19045/Big.html /new3/y/big-19045.html
  /old3/y/x/w/21610/anvil.html /new3/y/x/w/anvil-21610.html
  /old3/y/x/w/44522/Skates-Acme-Cafés-Acme.html /new3/y/x/w/skates_zenith_cafés_zenith-44522.html
  /old3/y/x/w/45370/Rocket.html /new3/y/x/w/rocket-45370.html
  /old3/y/x/w/4762/2024-rope-html-10.html /new3/y/x/w/2024_rope_html_10-4762.html
  /old3/y/x/w/50177/4x4.html /new3/y/x/w/4x4-50177.html
  /old3/y/x/w/51077/Html-Skates-été-Rocket.html /new3/y/x/w/html_skates_été_rocket-51077.html
  /old3/y/x/w/56645/acme-4x4-acme-p-anvil.html /new3/y/x/w/zenith_4x4_zenith_p_anvil-56645.html
  /old3/y/x/w/76177/anvil-été-skates-big.html /new3/y/x/w/anvil_été_skates_big-76177.html
  """

test "the rewrite that explains all isn't crowded out by narrower ones with more votes" {
  expect learning.learn(flattened(each(titles_kept, titles_joined)).moves()).rewrites.count() == 1
}
